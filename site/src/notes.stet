// What's saved between visits, and how it may change.
import json { Json }
import ./collection { Collection }
import ./throws { Throw }
import ./trials { Trial }

// `kept` has the first throw that found each gait, and `tried` every throw that has had a verdict.
pub type Notes { pub readonly kept: List<Throw> = [], pub readonly tried: List<Throw> = [] }
  // Notes are only ever added to.
  claim every method { @extends(old self) }

pub Notes is Json

pub spec fn Notes.extends(self, earlier: Notes) -> Bool {
  begins_with(@kept, earlier.kept) and begins_with(@tried, earlier.tried)
}

spec fn begins_with(throws: [Throw], start: [Throw]) -> Bool {
  start.size <= throws.size and throws[..start.size] == start
}

pub fn Notes.new() -> Notes { Notes {} }

// Returns true if the throw settles into a gait that's new.
pub fn Notes.record(edit self, throw: Throw) -> Bool {
  claim result
    == (Trial(throw).gait() is some(gait) and every it in old @kept { Trial(it).gait() != gait })
  claim @kept == if result { old @kept + [throw] } else { old @kept }
  claim @tried == if (old @tried).has(throw) { old @tried } else { old @tried + [throw] }

  if not @tried.has(throw) { @tried.push(throw) }

  var found = Collection(@kept)
  is_new = found.add(throw)
  if is_new { @kept.push(throw) }

  is_new
}

// As notes grow, their collection loses no gait, and each gait keeps its throw.
pub proof fn no_find_is_lost(earlier: Notes, later: Notes) {
  require later.extends(earlier)
  require every throw in later.kept { Trial(throw) returns _ }
  claim if Collection(earlier.kept) returns before and Collection(later.kept) returns after {
    every find in before.finds { after.finds.has(find) }
  }
}
