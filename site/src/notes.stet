// What's saved between visits, and how it may change.
import json { Json }
import ./collection { Collection }
import ./gait { Gait }
import ./throws { Throw }
import ./trials { Trial }

// `kept` has the first throw that found each gait, and `tried` every throw that has had a verdict.
pub type Notes { pub readonly kept: List<Throw> = [], pub readonly tried: List<Throw> = [] }
  // Notes are only ever added to.
  claim every method { @extends(old self) }
  claim every method {
    if (old self).is_consistent() { @is_consistent() }
  }

pub Notes is Json

pub spec fn Notes.extends(self, earlier: Notes) -> Bool {
  begins_with(@kept, earlier.kept) and begins_with(@tried, earlier.tried)
}

spec fn begins_with(throws: [Throw], start: [Throw]) -> Bool {
  start.size <= throws.size and throws[..start.size] == start
}

// The page's own notes are always like this, but damaged text may decode to notes that aren't.
pub spec fn Notes.is_consistent(self) -> Bool {
  are_distinct(@tried) and @keeps_every_gait() and every throw in @kept { @tried.has(throw) }
}

// Every gait that's marked on a map is in the collection.
spec fn Notes.keeps_every_gait(self) -> Bool {
  every throw in @tried {
    if Trial(throw) returns trial and trial.gait() is some(gait) {
      any it in @kept { produces(it, gait) }
    }
  }
}

spec fn are_distinct(throws: [Throw]) -> Bool {
  every later in 0..throws.size {
    every earlier in 0..later { throws[earlier] != throws[later] }
  }
}

pub fn Notes.new() -> Notes {
  claim result.is_consistent()

  Notes {}
}

// Returns true if the throw settles into a gait that's new.
pub fn Notes.record(edit self, throw: Throw) -> Bool {
  claim result
    == (Trial(throw).gait() is some(gait) and every it in old @kept { Trial(it).gait() != gait })
  claim @kept == if result { old @kept + [throw] } else { old @kept }
  claim @tried == if (old @tried).has(throw) { old @tried } else { old @tried + [throw] }

  if not @tried.has(throw) { @tried.push(throw) }

  var found = Collection(@kept)
  prove every find in found.finds { produces(find.throw, find.gait) }
  is_new = found.add(throw)
  if is_new { @kept.push(throw) }

  is_new
}

// As notes grow, their collection loses no gait, and each gait keeps its throw.
pub proof fn no_find_is_lost(earlier: Notes, later: Notes) {
  require later.extends(earlier)
  require every throw in later.kept { Trial(throw) returns _ }
  claim if Collection(earlier.kept) returns before and Collection(later.kept) returns after {
    every find in before.finds { after.finds.has(find) }
  }
}

// Reads saved text. If it's damaged, the notes are made again from the throws that are still sound.
pub fn Notes.from_text(text: Str) -> Notes? {
  claim if result is some(notes) { notes.is_consistent() }

  // Unless the text is read exactly, no throw that's picked out of it is lost.
  claim every throw in sound_throws(text) {
    result is some(notes) and (json.encode(notes) == text or notes.tried.has(throw))
  }

  if json.try_decode<Notes>(text) is some(notes) and is_intact(notes, text) { return notes }

  throws = sound_throws(text)
  if throws.is_empty() { none } else { rebuilt_from(throws) }
}

pub proof fn notes_read_back(notes: Notes) {
  require notes.is_consistent()
  claim if Notes.from_text(json.encode(notes)) returns again { again == notes }
}

fn is_intact(notes: Notes, text: Str) -> Bool {
  claim result == (notes.is_consistent() and json.encode(notes) == text)

  collection = Collection(notes.kept)
  prove every find in collection.finds { produces(find.throw, find.gait) }
  for throw in notes.tried {
    if Trial(throw).gait() is some(gait) and not collection.has(gait) { return false }
  }

  // A list whose name is damaged decodes as an empty one, so only the text shows the loss.
  json.encode(notes) == text
    and without_repeats(notes.tried) == notes.tried
    and notes.kept.all(throw => notes.tried.has(throw))
}

// This looks at each pair of braces by itself, so it doesn't matter what has become of the rest.
fn sound_throws(text: Str) -> List<Throw> {
  text.split('{').list().filter_map(piece => {
    (fields, some(_)) = piece.cut('}') else return none
    json.try_decode<Throw>("\{{fields}}")
  })
}

spec fn produces(throw: Throw, gait: Gait) -> Bool {
  Trial(throw) returns _ and Trial(throw).gait() == gait
}

fn rebuilt_from(throws: [Throw]) -> Notes {
  claim every throw: Throw { result.tried.has(throw) == throws.has(throw) }
  claim every throw in throws {
    if Trial(throw) returns trial and trial.gait() is some(gait) {
      any it in result.kept { produces(it, gait) }
    }
  }

  claim result.is_consistent()

  finds = Collection(throws).finds
  kept = finds.map(find => find.throw)
  prove every at in 0..finds.size { produces(kept[at], finds[at].gait) }

  Notes { kept, tried: without_repeats(throws) }
}

pub fn without_repeats(throws: [Throw]) -> List<Throw> {
  claim are_distinct(result) and every throw: Throw { result.has(throw) == throws.has(throw) }
  claim if are_distinct(throws) { result == throws }

  var firsts = List<Throw>(), seen = Set<Throw>()
  for at, throw in throws {
    invariant every it: Throw {
      seen.has(it) == firsts.has(it) and firsts.has(it) == throws[..at].has(it)
    }

    if seen.add(throw) { firsts.push(throw) }
  }

  firsts
}
