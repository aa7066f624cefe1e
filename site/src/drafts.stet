// A piece that's open for editing, with what it takes to change it back. Only the piece itself is
// ever played, saved or sent.
import ./collection { Collection, Find }
import ./gait { Gait }
import ./pieces { Bar, Loudness, Name, Piece }
import ./tones { Note }

// For each part, `had` has every gait that it has had, with the throw that it had then.
pub type Draft { pub readonly piece: Piece, had: List<Collection> }
  claim @had.size == @piece.parts.size

pub fn Draft.new(piece: Piece) -> Draft {
  Draft { piece, had: piece.parts.map(part => Collection([part.throw])) }
}

// What choosing this gait would give the part, or none if it isn't offered.
pub fn Draft.offer(self, at: Size, gait: Gait, collection: Collection) -> Find? {
  if @had[at].get(gait) is some(find) { find } else { collection.get(gait) }
}

pub fn Draft.choose_gait(edit self, at: Size, gait: Gait, collection: Collection) {
  find = @offer(at, gait, collection) else return
  _ = @had[at].add(find.throw)
  @piece.set_gait(at, find)
}

pub fn Draft.add_part(edit self, find: Find) {
  @piece.add_part(find)
  @had.push(Collection([find.throw]))
}

pub fn Draft.remove_part(edit self, at: Size) {
  @piece.remove_part(at)
  _ = @had.remove(at)
}

pub fn Draft.resize(edit self, last_bar: Bar) { @piece.resize(last_bar) }

pub fn Draft.toggle(edit self, at: Size, bar: Bar) { @piece.toggle(at, bar) }

pub fn Draft.rename(edit self, name: Name) { @piece.rename(name) }

pub fn Draft.set_note(edit self, at: Size, note: Note) { @piece.set_note(at, note) }

pub fn Draft.set_loudness(edit self, at: Size, loudness: Loudness) {
  @piece.set_loudness(at, loudness)
}
