// A piece that's open for editing, with what it takes to change it back. Only the piece itself is
// ever played, saved or sent.
import ./collection { Collection, Find }
import ./gait { Gait }
import ./pieces { Bar, Loudness, Name, Piece, most_bars }
import ./tones { Note }

// `whole` is as long as a piece can be, so it still has the bars that come after `last_bar`. For
// each part, `had` has every gait that it has had, with the throw that it had then.
pub type Draft { whole: Piece, last_bar: Bar, had: List<Collection> }
  claim @whole.last_bar == most_bars and @had.size == @whole.parts.size
  claim every at, part in @whole.parts { @had[at].finds.any(find => find.throw == part.throw) }

pub fn Draft.new(piece: Piece) -> Draft {
  var whole = piece
  whole.resize(most_bars)
  Draft { whole, last_bar: piece.last_bar, had: piece.parts.map(part => Collection([part.throw])) }
}

pub fn Draft.piece(self) -> Piece {
  // It has each part's bars up to the last, and the type sees to it that it has no others.
  claim result.last_bar == @last_bar and result.parts.size == @whole.parts.size
  claim every at, part in @whole.parts {
    every bar in 1..=@last_bar { result.parts[at].bars.has(bar) == part.bars.has(bar) }
  }

  var piece = @whole
  piece.resize(@last_bar)
  piece
}

pub fn Draft.resize(edit self, last_bar: Bar) { @last_bar = last_bar }

// What choosing this gait would give the part, or none if it isn't offered.
pub fn Draft.offer(self, at: Size, gait: Gait, collection: Collection) -> Find? {
  if @had[at].get(gait) is some(find) { find } else { collection.get(gait) }
}

pub fn Draft.choose_gait(edit self, at: Size, gait: Gait, collection: Collection) {
  // The part gets the throw that was offered, and forgets none. No other part learns of it.
  claim if (old self).offer(at, gait, collection) is some(offered) {
    @whole.parts[at].throw == offered.throw
  }

  claim every find in (old @had)[at].finds { @had[at].finds.has(find) }
  claim every other in 0..@had.size { other == at or identical(@had[other], (old @had)[other]) }

  find = @offer(at, gait, collection) else return
  _ = @had[at].add(find.throw)
  @whole.set_gait(at, find)
}

pub fn Draft.add_part(edit self, find: Find) {
  @whole.add_part(find, @last_bar)
  @had.push(Collection([find.throw]))
}

pub fn Draft.remove_part(edit self, at: Size) {
  @whole.remove_part(at)
  _ = @had.remove(at)
}

pub fn Draft.toggle(edit self, at: Size, bar: Bar) { @whole.toggle(at, bar) }

pub fn Draft.rename(edit self, name: Name) { @whole.rename(name) }

pub fn Draft.set_note(edit self, at: Size, note: Note) { @whole.set_note(at, note) }

pub fn Draft.set_loudness(edit self, at: Size, loudness: Loudness) {
  @whole.set_loudness(at, loudness)
}

// Changing the length, and changing it back, leaves the piece exactly as it was.
pub proof fn length_changes_back(draft: Draft, other: Bar) {
  spec back = with_length(with_length(draft, other), draft.piece().last_bar)
  claim identical(back.piece(), draft.piece())
}

// So it is with a gait, even if the collection is another by then, as after starting over.
pub proof fn gait_changes_back(
  draft: Draft,
  at: Size,
  other: Gait,
  earlier: Collection,
  later: Collection,
) {
  require at < draft.whole.parts.size

  claim if with_gait(draft, at, other, earlier) returns changed {
    if with_gait(changed, at, draft.whole.parts[at].gait(), later) returns back {
      identical(back.piece(), draft.piece())
    }
  }
}

fn with_length(take draft: Draft, last_bar: Bar) -> Draft {
  draft.resize(last_bar)
  draft
}

fn with_gait(take draft: Draft, at: Size, gait: Gait, collection: Collection) -> Draft {
  draft.choose_gait(at, gait, collection)
  draft
}
