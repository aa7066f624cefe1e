// Sending a piece by a link, and opening the one in the page's address.
import browser
import icons { Icon }
import router
import widgets/dialog
import widgets/toasts
import ./grid_view { PieceGrid }
import ./links { fragment_of, is_meant_as_piece, piece_in }
import ./parts_view { PartsList }
import ./performances { Origin }
import ./piece_controls_view { PlayButton }
import ./pieces { Piece }
import ./playback_view { IconButton }
import ./shelf
import ./stage

live fragment = router.fragment()
live origin = Origin.link(@fragment)
live bare_address: Text = router.url.cut('#').0

pub view CopyLinkButton(piece: Piece) {
  var uncopied: Text? = none

  action copy_link() {
    skip if running

    link = "{window.origin}{@bare_address}#{fragment_of(piece)}"
    if await Clipboard.write(link) {
      toasts.show("Link copied", kind: :success)
    } else {
      @uncopied = link
    }
  }

  <button class="small" on.click={copy_link()}><Icon name={icons.link}/>"Copy link"</button>
  if @uncopied is some(link) {
    <dialog.Dialog aria-label="Copy the link" on.close={@uncopied = none}>
      <p>"This browser wouldn’t copy the link, so copy it from here."</p>
      <input aria-label="Link" readonly value={link}/>
      <footer><button type="button" on.click={@uncopied = none}>"Close"</button></footer>
    </dialog.Dialog>
  }
}

fn close_link() {
  stage.stop_piece(@origin)
  router.replace(Href.on_this_site(@bare_address) else "/")
}

// The link is closed, so that a reload doesn't offer the piece again.
fn keep(piece: Piece) {
  stage.carry_over(@origin, :shelf(shelf.add(piece)))
  close_link()
  Window.focus("open-piece")
  Window.scroll_to("open-piece")
}

pub view OpenedLink() {
  // A link may be pasted into a tab that's already open, and scrolled down.
  task bring_into_view {
    restart on @fragment

    if is_meant_as_piece(@fragment) { Window.scroll("html", 0, 0) }
  }

  if is_meant_as_piece(@fragment) {
    <section key={@fragment} class="opened" aria-label="Opened link">
      if piece_in(@fragment) is some(piece) {
        <SentPiece piece={piece}/>
      } else {
        <header>
          <p role="alert">"This link isn't a playable piece."</p>
          <CloseButton/>
        </header>
      }
    </section>
  }
}

view SentPiece(piece: Piece) {
  <header>
    <hgroup>
      <h2>{piece.name}</h2>
      <p class="muted">"{piece.summary()}. It isn’t saved unless you keep it."</p>
    </hgroup>
    <CloseButton/>
  </header>
  <div class="buttons">
    <PlayButton origin={@origin} piece={piece} is_primary={true}/>
    <button class="small" on.click={keep(piece)}>"Keep"</button>
  </div>
  <PieceGrid id="sent-grid" piece={piece} current={stage.bar_of(@origin)} is_editable={false}/>
  <PartsList piece={piece}/>
}

view CloseButton() {
  <IconButton label="Close the link" on.click={close_link()}><Icon name={icons.x}/></IconButton>
}
