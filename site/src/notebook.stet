// What the listener has tried and found, which the browser keeps between visits.
import json { Json }
import storage
import widgets/toasts
import ./collection { Collection }
import ./guide { identify }
import ./throws { Throw }
import ./trials { Trial }

// `kept` has the first throw that found each gait, and `tried` every throw that has had a verdict.
data Notes { kept: List<Throw> = [], tried: List<Throw> = [] }
Notes is Json

live notes = storage.slot("notebook", Notes {})

pub live collection = Collection(@notes.value.kept)
pub live tried = @notes.value.tried

pub fn record(throw: Throw) {
  is_new = @notes.change(notes => {
    if not notes.tried.has(throw) { notes.tried.push(throw) }

    var found = Collection(notes.kept)
    is_added = found.add(throw)
    if is_added { notes.kept.push(throw) }
    is_added
  })

  if is_new and Trial(throw).gait() is some(gait) {
    toasts.show("New gait: {identify(gait).label}", kind: :success)
  }
}

pub fn erase() { @notes.set(Notes {}) }
