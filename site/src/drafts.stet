// A piece that's open for editing. Every edit is made here, and remembers what it takes to change
// it back. Only the piece that a draft gives is ever played, saved or sent.
import ./collection { Collection, Find }
import ./gait { Gait }
import ./pieces { Bar, Loudness, Name, Part, Piece, most_parts }
import ./throws { Throw }
import ./tones { Note }
import ./trials { Trial }

// `bars` still has those that shortening has dropped. `had` has every gait that the part has had,
// collected or not, with the throw that it had then.
type DraftPart {
  throw: Throw,
  note: Note,
  loudness: Loudness,
  bars: Set<Bar>,
  had: Map<Gait, Throw>,
}
  claim any _, throw in @had { throw == @throw }
  claim every gait, throw in @had { Trial(throw).gait() == gait }

fn DraftPart.new(part: Part) -> DraftPart {
  var had = Map<Gait, Throw>()
  had[part.gait()] = part.throw
  DraftPart { throw: part.throw, note: part.note, loudness: part.loudness, bars: part.bars, had }
}

fn DraftPart.cut_to(self, last_bar: Bar) -> Part {
  // It loses no bar that's still in the piece.
  claim every bar in 1..=last_bar { result.bars.has(bar) == @bars.has(bar) }

  var bars = @bars
  bars.retain(bar => bar <= last_bar)
  Part(@throw, @note, @loudness, bars)
}

pub type Draft { name: Name, last_bar: Bar, parts: List<DraftPart> }
  claim @parts.size <= 8

pub fn Draft.new(piece: Piece) -> Draft {
  Draft { name: piece.name, last_bar: piece.last_bar, parts: piece.parts.map(it => DraftPart(it)) }
}

pub fn Draft.piece(self) -> Piece {
  // It has each part's bars up to the last, and the type sees to it that it has no others.
  claim result.last_bar == @last_bar and result.parts.size == @parts.size
  claim every at, part in @parts {
    every bar in 1..=@last_bar { result.parts[at].bars.has(bar) == part.bars.has(bar) }
  }

  Piece(@name, @last_bar, @parts.map(part => part.cut_to(@last_bar)))
}

pub fn Draft.rename(edit self, name: Name) { @name = name }

// Bars that were dropped come back, and any others that are added are silent.
pub fn Draft.resize(edit self, last_bar: Bar) { @last_bar = last_bar }

// The new part plays in every bar.
pub fn Draft.add_part(edit self, find: Find) {
  require @parts.size < most_parts

  var bars = Set<Bar>()
  for bar in 1..=@last_bar { bars.add(bar) }
  @parts.push(DraftPart(Part(find.throw, 0, :medium, bars)))
}

pub fn Draft.remove_part(edit self, at: Size) { _ = @parts.remove(at) }

pub fn Draft.set_note(edit self, at: Size, note: Note) { @parts[at].note = note }

pub fn Draft.set_loudness(edit self, at: Size, loudness: Loudness) {
  @parts[at].loudness = loudness
}

pub fn Draft.toggle(edit self, at: Size, bar: Bar) {
  edit bars = @parts[at].bars
  if not bars.add(bar) { bars.retain(other => other != bar) }
}

// The throw that choosing this gait would give the part, or none if it isn't offered.
pub fn Draft.offer(self, at: Size, gait: Gait, collection: Collection) -> Throw? {
  if @parts[at].had.get(gait) is some(throw) { throw } else { collection.get(gait)?.throw }
}

pub fn Draft.choose_gait(edit self, at: Size, gait: Gait, collection: Collection) {
  // The part gets the throw that was offered, and forgets none. No other part learns of it.
  claim if (old self).offer(at, gait, collection) is some(offered) { @parts[at].throw == offered }

  claim every earlier, throw in (old @parts)[at].had { @parts[at].had.get(earlier) == throw }
  claim every other in 0..@parts.size {
    other == at or identical(@parts[other], (old @parts)[other])
  }

  throw = @offer(at, gait, collection) else return
  edit part = @parts[at]
  part.had[gait] = throw
  part.throw = throw
}

// Changing the length, and changing it back, leaves the piece exactly as it was.
pub proof fn length_changes_back(draft: Draft, other: Bar) {
  spec back = with_length(with_length(draft, other), draft.piece().last_bar)
  claim identical(back.piece(), draft.piece())
}

// So it is with a gait, even if the collection is another by then, as after starting over.
pub proof fn gait_changes_back(
  draft: Draft,
  at: Size,
  other: Gait,
  earlier: Collection,
  later: Collection,
) {
  require at < draft.parts.size

  claim if with_gait(draft, at, other, earlier) returns changed {
    if with_gait(changed, at, draft.piece().parts[at].gait(), later) returns back {
      identical(back.piece(), draft.piece())
    }
  }
}

// These two are only for the proofs above, since a claim can't call a method that edits.
fn with_length(take draft: Draft, last_bar: Bar) -> Draft {
  draft.resize(last_bar)
  draft
}

fn with_gait(take draft: Draft, at: Size, gait: Gait, collection: Collection) -> Draft {
  draft.choose_gait(at, gait, collection)
  draft
}
