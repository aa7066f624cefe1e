// A piece that's open for editing. Every edit is made here, and remembers what it takes to change
// it back. Only the piece that a draft gives is ever played, saved or sent.
import ./collection { Collection, Find }
import ./gait { Gait }
import ./pieces { Bar, Loudness, Name, Part, Piece, most_parts }
import ./throws { Throw }
import ./tones { Note }
import ./trials { Trial }

// `part` still has the bars that shortening has dropped. `had` has every gait that the part has
// had, collected or not, with the throw that it had then.
pub type Row { pub readonly part: Part, had: Map<Gait, Throw> }
  claim any _, throw in @had { throw == @part.throw }
  claim every gait, throw in @had { Trial(throw).gait() == gait }

fn Row.new(part: Part) -> Row {
  var had = Map<Gait, Throw>()
  had[part.gait()] = part.throw
  Row { part, had }
}

fn Row.cut_to(self, last_bar: Bar) -> Part {
  // It loses no bar that's still in the piece.
  claim every bar in 1..=last_bar { result.bars.has(bar) == @part.bars.has(bar) }

  // A part that's passed on untouched is shared, so the page can tell at once that it's the same.
  if @part.bars.all(bar => bar <= last_bar) { return @part }

  var bars = @part.bars
  bars.retain(bar => bar <= last_bar)
  Part(@part.throw, @part.note, @part.loudness, bars)
}

// The throw that choosing this gait would give the part, or none if it isn't offered.
pub fn Row.offer(self, gait: Gait, collection: Collection) -> Throw? {
  if @had.get(gait) is some(throw) { throw } else { collection.get(gait)?.throw }
}

pub type Draft { name: Name, last_bar: Bar, pub readonly rows: List<Row> }
  claim @rows.size <= 8

pub fn Draft.new(piece: Piece) -> Draft {
  Draft { name: piece.name, last_bar: piece.last_bar, rows: piece.parts.map(it => Row(it)) }
}

pub fn Draft.piece(self) -> Piece {
  // It has each part's bars up to the last, and the type sees to it that it has no others.
  claim result.last_bar == @last_bar and result.parts.size == @rows.size
  claim every at, row in @rows {
    every bar in 1..=@last_bar { result.parts[at].bars.has(bar) == row.part.bars.has(bar) }
  }

  Piece(@name, @last_bar, @rows.map(row => row.cut_to(@last_bar)))
}

pub fn Draft.rename(edit self, name: Name) { @name = name }

// Bars that were dropped come back, and any others that are added are silent.
pub fn Draft.resize(edit self, last_bar: Bar) { @last_bar = last_bar }

// The new part plays in every bar.
pub fn Draft.add_part(edit self, find: Find) {
  require @rows.size < most_parts

  var bars = Set<Bar>()
  for bar in 1..=@last_bar { bars.add(bar) }
  @rows.push(Row(Part(find.throw, 0, :medium, bars)))
}

pub fn Draft.remove_part(edit self, at: Size) { _ = @rows.remove(at) }

pub fn Draft.set_note(edit self, at: Size, note: Note) {
  edit part = @rows[at].part
  part = Part(part.throw, note, part.loudness, part.bars)
}

pub fn Draft.set_loudness(edit self, at: Size, loudness: Loudness) {
  edit part = @rows[at].part
  part = Part(part.throw, part.note, loudness, part.bars)
}

pub fn Draft.toggle(edit self, at: Size, bar: Bar) {
  edit part = @rows[at].part
  var bars = part.bars
  if not bars.add(bar) { bars.retain(other => other != bar) }
  part = Part(part.throw, part.note, part.loudness, bars)
}

pub fn Draft.choose_gait(edit self, at: Size, gait: Gait, collection: Collection) {
  // The part gets the throw that was offered, and forgets none. No other part learns of it.
  claim if (old @rows)[at].offer(gait, collection) is some(offered) {
    @rows[at].part.throw == offered
  }

  claim every earlier, throw in (old @rows)[at].had { @rows[at].had.get(earlier) == throw }
  claim every other in 0..@rows.size { other == at or identical(@rows[other], (old @rows)[other]) }

  throw = @rows[at].offer(gait, collection) else return
  edit row = @rows[at]
  row.had[gait] = throw
  row.part = Part(throw, row.part.note, row.part.loudness, row.part.bars)
}

// Changing the length, and changing it back, leaves the piece exactly as it was.
pub proof fn length_changes_back(draft: Draft, other: Bar) {
  spec back = with_length(with_length(draft, other), draft.piece().last_bar)
  claim identical(back.piece(), draft.piece())
}

// So it is with a gait, even if the collection is another by then, as after starting over.
pub proof fn gait_changes_back(
  draft: Draft,
  at: Size,
  other: Gait,
  earlier: Collection,
  later: Collection,
) {
  require at < draft.rows.size

  claim if with_gait(draft, at, other, earlier) returns changed {
    if with_gait(changed, at, draft.rows[at].part.gait(), later) returns back {
      identical(back.piece(), draft.piece())
    }
  }
}

// These two are only for the proofs above, since a claim can't call a method that edits.
fn with_length(take draft: Draft, last_bar: Bar) -> Draft {
  draft.resize(last_bar)
  draft
}

fn with_gait(take draft: Draft, at: Size, gait: Gait, collection: Collection) -> Draft {
  draft.choose_gait(at, gait, collection)
  draft
}
