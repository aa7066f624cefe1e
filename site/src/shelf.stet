// The listener's pieces, which the browser keeps between visits.
import page
import storage
import ./drafts { Draft }
import ./pieces { Piece }

// Each piece is a record of its own, so another piece's save or damage can't touch it.
live saved = storage.records<Piece>("pieces", on.outside_change: follow_saved())

pub data Entry { key id: Text, piece: Piece }

// The newest comes first.
pub live entries =
  @saved.all.map((id, piece) => Entry { id, piece }).sorted_by(it => it.id[..]).reversed()

pub live damaged = @saved.unreadable.size

pub data Opened { id: Text, draft: Draft }

// The piece that's open for editing in this tab.
pub var opened: Opened? = none

fn open(id: Str) {
  @opened = @saved.all.get(id).map(piece => Opened { id, draft: Draft(piece) })
}

pub fn toggle_open(id: Str) {
  if @opened?.id == id { @opened = none } else { open(id) }
}

// What a draft remembers is only good for the piece as this tab left it.
fn follow_saved() {
  if @opened is some(it) and @saved.all.get(it.id) != it.draft.piece() { open(it.id) }
}

// Opens the piece, and returns its id. Ids sort by age, and no two are alike, so this never
// replaces a piece.
pub fn add(piece: Piece) -> ignorable Text {
  id = "{Clock.now().ms().zero_pad(15)}-{page.uuid()}"
  @saved.set(id, piece)
  open(id)
  id
}

// Edits the piece that's open, and saves it.
pub fn change(make_change: fn(edit Draft)) {
  var edited = @opened else return
  make_change(edit edited.draft)
  @saved.set(edited.id, edited.draft.piece())
  @opened = edited
}

pub fn delete(id: Str) {
  @saved.remove(id)
  follow_saved()
}
