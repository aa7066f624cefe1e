// The list of the listener's pieces.
import icons { Icon }
import ./buttons_view { PlayButton }
import ./editor_view { Editor }
import ./pieces { Piece }
import ./shelf { Entry }

fn begin_piece() {
  shelf.add(Piece("Untitled", 4, []))
  Window.focus("piece-name")
}

pub view ShelfPanel() {
  <section aria-labelledby="pieces-title">
    <header>
      <h2 id="pieces-title" tabindex="-1">"Pieces"</h2>
      <button class="small" on.click={begin_piece()}><Icon name={icons.plus}/>"New piece"</button>
    </header>
    if shelf.entries.is_empty() {
      <p class="muted">"No pieces yet. Make one from your gaits, and send it to someone."</p>
    }
    <ul class="pieces">
      for entry in shelf.entries { <Row entry={entry}/> }
    </ul>
    if shelf.damaged > 0 {
      <p class="muted">
        "{shelf.damaged.with_noun("piece is", "pieces are")} too damaged to read."
      </p>
    }
  </section>
}

view Row(entry: Entry) {
  live is_open = shelf.opened?.id == entry.id

  <li>
    <div class="heading">
      <PlayButton origin={:shelf(entry.id)} piece={entry.piece}/>
      <button
        id={if @is_open { "open-piece" }}
        class="plain title"
        aria-label="Edit {entry.piece.name}"
        aria-expanded={@is_open}
        on.click={shelf.toggle_open(entry.id)}
      >
        <span class="name">{entry.piece.name}</span>
        " "
        <small class="muted">{entry.piece.summary()}</small>
        <Icon name={if @is_open { icons.chevron_up } else { icons.chevron_down }}/>
      </button>
    </div>
    if @is_open and shelf.opened is some(opened) { <Editor id={entry.id} draft={opened.draft}/> }
  </li>
}
