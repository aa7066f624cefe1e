// What the listener has thrown and found, which the browser keeps between visits.
import storage
import widgets/toasts
import ./collection { Collection }
import ./gait { Gait, spell }
import ./guide { Species, identify }
import ./throw_log { ThrowLog, without_repeats }
import ./throws { Throw }
import ./trials { Trial }

live saved = storage.slot("notebook", ThrowLog(), from_text: ThrowLog.from_text)

// A crash can undo the slot's latest saves, and so can another tab that saves in the same instant.
// So each throw has a spare copy under its label, and each gait's throw has one under the gait's
// key. Telling the listener that a save failed is left to the slot.
live spares = storage.records<Throw>("spares", shows_notice: false)

fn key_of(gait: Gait) -> Text { spell(gait.jumps) }

live spare_finds = Species.all.filter_map(species => copy @spares.all.get(key_of(species.gait())))

// The spares come first, since the slot may have lost a gait's throw and then kept a later one.
pub live collection = Collection(@spare_finds + @saved.value.kept)
pub live thrown = without_repeats(@saved.value.thrown + @spares.all.values())

pub fn record(throw: Throw) {
  if save(throw) is some(gait) {
    toasts.show("New gait: {identify(gait).label}", kind: :success)
  }
}

// Returns the throw's gait, if that's new.
fn save(throw: Throw) -> Gait? {
  claim ThrowLog.record(throw: throw) called

  is_new_to_slot = @saved.change(latest => latest.record(throw))
  @spares.set(throw.label(), throw)

  gait = try Trial(throw).gait()
  if not is_new_to_slot or @spares.all.has(key_of(gait)) { return none }

  @spares.set(key_of(gait), throw)
  gait
}

pub fn erase() {
  @saved.set(ThrowLog())
  for key in @spares.all.keys() { @spares.remove(key) }
}
