// The listener's throws as they're saved, and how that may change. notebook.stet does the saving.
import json { Json }
import ./collection { Collection }
import ./gait { Gait }
import ./throws { Throw }
import ./trials { Trial }

// `kept` has the first throw that found each gait, and `thrown` every throw that has had a verdict.
pub type ThrowLog { pub readonly kept: List<Throw> = [], pub readonly thrown: List<Throw> = [] }
  // A log is only ever added to.
  claim every method { @extends(old self) }
  claim every method {
    if (old self).is_consistent() { @is_consistent() }
  }

// Saved logs have the field's old name.
pub ThrowLog is Json { thrown as "tried" }

pub spec fn ThrowLog.extends(self, earlier: ThrowLog) -> Bool {
  begins_with(@kept, earlier.kept) and begins_with(@thrown, earlier.thrown)
}

spec fn begins_with(throws: [Throw], start: [Throw]) -> Bool {
  start.size <= throws.size and throws[..start.size] == start
}

// The page's own log is always like this, but damaged text may decode to one that isn't.
pub spec fn ThrowLog.is_consistent(self) -> Bool {
  are_distinct(@thrown) and @keeps_every_gait() and every throw in @kept { @thrown.has(throw) }
}

// Every gait that's marked on a map is in the collection.
spec fn ThrowLog.keeps_every_gait(self) -> Bool {
  every throw in @thrown {
    if Trial(throw) returns trial and trial.gait() is some(gait) {
      any it in @kept { produces(it, gait) }
    }
  }
}

spec fn are_distinct(throws: [Throw]) -> Bool {
  every later in 0..throws.size {
    every earlier in 0..later { throws[earlier] != throws[later] }
  }
}

pub fn ThrowLog.new() -> ThrowLog {
  claim result.is_consistent()

  ThrowLog {}
}

// Returns true if the throw settles into a gait that's new.
pub fn ThrowLog.record(edit self, throw: Throw) -> Bool {
  claim result
    == (Trial(throw).gait() is some(gait) and every it in old @kept { Trial(it).gait() != gait })
  claim @kept == if result { old @kept + [throw] } else { old @kept }
  claim @thrown == if (old @thrown).has(throw) { old @thrown } else { old @thrown + [throw] }

  if not @thrown.has(throw) { @thrown.push(throw) }

  var found = Collection(@kept)
  prove every find in found.finds { produces(find.throw, find.gait) }
  is_new = found.add(throw)
  if is_new { @kept.push(throw) }

  is_new
}

// As a log grows, its collection loses no gait, and each gait keeps its throw.
pub proof fn no_find_is_lost(earlier: ThrowLog, later: ThrowLog) {
  require later.extends(earlier)
  require every throw in later.kept { Trial(throw) returns _ }
  claim if Collection(earlier.kept) returns before and Collection(later.kept) returns after {
    every find in before.finds { after.finds.has(find) }
  }
}

// Reads saved text. If it's damaged, the log is made again from the throws that can still be read.
pub fn ThrowLog.from_text(text: Str) -> ThrowLog? {
  claim if result is some(log) { log.is_consistent() }

  // Unless the text is read exactly, no throw that's picked out of it is lost.
  claim every throw in readable_throws(text) {
    result is some(log) and (json.encode(log) == text or log.thrown.has(throw))
  }

  if json.try_decode<ThrowLog>(text) is some(log) and is_intact(log, text) { return log }

  throws = readable_throws(text)
  if throws.is_empty() { none } else { rebuilt_from(throws) }
}

pub proof fn logs_read_back(log: ThrowLog) {
  require log.is_consistent()
  claim if ThrowLog.from_text(json.encode(log)) returns again { again == log }
}

fn is_intact(log: ThrowLog, text: Str) -> Bool {
  claim result == (log.is_consistent() and json.encode(log) == text)

  collection = Collection(log.kept)
  prove every find in collection.finds { produces(find.throw, find.gait) }
  for throw in log.thrown {
    if Trial(throw).gait() is some(gait) and not collection.has(gait) { return false }
  }

  // A list whose name is damaged decodes as an empty one, so only the text shows the loss.
  json.encode(log) == text
    and without_repeats(log.thrown) == log.thrown
    and log.kept.all(throw => log.thrown.has(throw))
}

// This looks at each pair of braces by itself, so it doesn't matter what has become of the rest.
fn readable_throws(text: Str) -> List<Throw> {
  text.split('{').list().filter_map(scrap => {
    (fields, some(_)) = scrap.cut('}') else return none
    json.try_decode<Throw>("\{{fields}}")
  })
}

spec fn produces(throw: Throw, gait: Gait) -> Bool {
  Trial(throw) returns _ and Trial(throw).gait() == gait
}

fn rebuilt_from(throws: [Throw]) -> ThrowLog {
  claim every throw: Throw { result.thrown.has(throw) == throws.has(throw) }
  claim every throw in throws {
    if Trial(throw) returns trial and trial.gait() is some(gait) {
      any it in result.kept { produces(it, gait) }
    }
  }

  claim result.is_consistent()

  finds = Collection(throws).finds
  kept = finds.map(find => find.throw)
  prove every at in 0..finds.size { produces(kept[at], finds[at].gait) }

  ThrowLog { kept, thrown: without_repeats(throws) }
}

pub fn without_repeats(throws: [Throw]) -> List<Throw> {
  claim are_distinct(result) and every throw: Throw { result.has(throw) == throws.has(throw) }
  claim if are_distinct(throws) { result == throws }

  var firsts = List<Throw>(), seen = Set<Throw>()
  for at, throw in throws {
    invariant every it: Throw {
      seen.has(it) == firsts.has(it) and firsts.has(it) == throws[..at].has(it)
    }

    if seen.add(throw) { firsts.push(throw) }
  }

  firsts
}
