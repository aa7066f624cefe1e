// The piece in the page's address, which someone has sent by a link.
import icons { Icon }
import ./address
import ./buttons_view { IconButton, PlayButton }
import ./grid_view { PieceGrid }
import ./links { is_meant_as_piece, piece_in }
import ./parts_view { PartsList }
import ./performances { Origin }
import ./pieces { Piece }
import ./shelf
import ./stage

live origin = Origin.link(address.fragment)

fn close_link() {
  stage.stop_piece(@origin)
  address.drop_fragment()
}

// The link is closed, so that a reload doesn't offer the piece again.
fn keep(piece: Piece) {
  stage.carry_over(@origin, :shelf(shelf.add(piece)))
  close_link()
  Window.focus("open-piece")
  Window.scroll_to("open-piece")
}

pub view OpenedLink() {
  // A link may be pasted into a tab that's already open, and scrolled down.
  task bring_into_view {
    restart on address.fragment

    if is_meant_as_piece(address.fragment) { Window.scroll("html", 0, 0) }
  }

  if is_meant_as_piece(address.fragment) {
    <section key={address.fragment} class="opened" aria-label="Opened link">
      if piece_in(address.fragment) is some(piece) {
        <SentPiece piece={piece}/>
      } else {
        <header>
          <p role="alert">"This link isn't a playable piece."</p>
          <CloseButton/>
        </header>
      }
    </section>
  }
}

view SentPiece(piece: Piece) {
  <header>
    <hgroup>
      <h2>{piece.name}</h2>
      <p class="muted">"{piece.summary()}. It isn’t saved unless you keep it."</p>
    </hgroup>
    <CloseButton/>
  </header>
  <div class="buttons">
    <PlayButton origin={@origin} piece={piece} is_primary={true}/>
    <button class="small" on.click={keep(piece)}>"Keep"</button>
  </div>
  <PieceGrid id="sent-grid" piece={piece} current={stage.bar_of(@origin)} is_editable={false}/>
  <PartsList piece={piece}/>
}

view CloseButton() {
  <IconButton label="Close the link" on.click={close_link()}><Icon name={icons.x}/></IconButton>
}
