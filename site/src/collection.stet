// The gaits that have been found, each with the throw that found it.
import ./gait { Gait }
import ./throws { Throw }
import ./trials { Trial }

pub type Find { pub readonly gait: Gait, pub readonly throw: Throw }
  // Repeating the throw gives this gait again.
  claim Trial(@throw).gait() == @gait

pub type Collection { pub readonly finds: List<Find> }
  // No gait is collected twice.
  claim every later in 0..@finds.size {
    every earlier in 0..later { @finds[earlier].gait != @finds[later].gait }
  }

spec fn covers(collection: Collection, throw: Throw) -> Bool {
  if Trial(throw).gait() is some(gait) { collection.has(gait) } else { true }
}

// What these throws find, in order. Only throws are ever saved, so saved text can't give a gait a
// throw that doesn't produce it. It can hold a throw that the listener never made, though.
pub fn Collection.new(throws: [Throw]) -> Collection {
  claim every throw in throws { covers(result, throw) }
  claim every find in result.finds { throws.has(find.throw) }

  // Each gait has the first of these throws that finds it.
  claim every find in result.finds {
    any at in 0..throws.size {
      throws[at] == find.throw
        and every earlier in 0..at { Trial(throws[earlier]).gait() != find.gait }
    }
  }

  var collection = Collection { finds: [] }
  for throw in throws { _ = collection.add(throw) }

  collection
}

pub fn Collection.has(self, gait: Gait) -> Bool { @finds.any(find => find.gait == gait) }

pub fn Collection.get(self, gait: Gait) -> Find? {
  claim if result is some(find) { find.gait == gait and @finds.has(find) } else { not @has(gait) }

  @finds.first_where(find => find.gait == gait)
}

// Returns true if the throw settles into a gait that's new.
pub fn Collection.add(edit self, throw: Throw) -> Bool {
  claim result == (Trial(throw).gait() is some(found) and not (old self).has(found))

  // The finds that were there keep their throws, even if this is another way to one of their gaits.
  claim if result {
    @finds.size == (old @finds).size + 1
      and @finds[..@finds.size - 1] == old @finds
      and @finds[@finds.size - 1].throw == throw
  } else {
    identical(self, old self)
  }

  gait = Trial(throw).gait() else return false
  if @has(gait) { return false }

  @finds.push(Find { gait, throw })
  true
}
