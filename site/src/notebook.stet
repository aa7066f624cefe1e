// What the listener has tried and found, which the browser keeps between visits.
import storage
import widgets/toasts
import ./collection { Collection }
import ./guide { identify }
import ./notes { Notes }
import ./throws { Throw }
import ./trials { Trial }

live saved = storage.slot("notebook", Notes(), from_text: Notes.from_text)

pub live collection = Collection(@saved.value.kept)
pub live tried = @saved.value.tried

pub fn record(throw: Throw) {
  is_new = save(throw)
  if is_new and Trial(throw).gait() is some(gait) {
    toasts.show("New gait: {identify(gait).label}", kind: :success)
  }
}

fn save(throw: Throw) -> Bool {
  claim Notes.record(throw: throw) called

  @saved.change(latest => latest.record(throw))
}

pub fn erase() { @saved.set(Notes()) }
