stet 56 sha384:658c0ceddce032c2ec93ad0d6c2df790ca35b82e3f3ce2910de0543e517042ed50e513aa28f6096ac7d51be6bb79e9c1

// The sites that the page may load from or send to. It checks each address against this as it runs (stet doc NEEDS, Pages).
limits site
  may connect to self
  only site/src/notebook, site/src/shelf may use Storage

  // These are the only ways into the notebook, so nothing that's added there can be called from
  // elsewhere. The first two only read, and app.stet's claims say when the others may be called.
  only site/src/notebook may use site/src/notebook.stet except site/src/notebook.collection, site/src/notebook.thrown, site/src/notebook.record, site/src/notebook.erase

ui site/
