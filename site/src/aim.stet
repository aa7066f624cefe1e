// The throw that the listener is setting up.
import ./guide { Species }
import ./hints { Patch, best_patch }
import ./notebook
import ./throws { Ball, Lift, Push, Throw }

// A newcomer's first throw settles into short, short, long, which shows them what to hunt for.
pub const opening_throw = Throw { ball: :rubber, push: 15, lift: 20 }

pub var throw = opening_throw

pub data Hint { species: Species, patch: Patch }

var latest_hint: Hint? = none

// A hint goes away once its gait has been found.
pub live hint: Hint? = if @latest_hint is some(it)
    and not notebook.collection.has(it.species.gait()) {
  it
} else {
  none
}

pub fn toggle_hint(species: Species) {
  if @latest_hint.take()?.species == species { return }

  patch = best_patch(species.gait()) else panic("every gait in the guide can be found")
  @latest_hint = Hint { species, patch }
  set_ball(patch.ball)
  Window.focus("throw-title")
}

pub fn set(chosen: Throw) { @throw = chosen }

pub fn set_ball(ball: Ball) { @throw.ball = ball }

pub fn set_push(push: Push) { @throw.push = push }

pub fn set_lift(lift: Lift) { @throw.lift = lift }

// The aim stays put at the edge of the map.
pub fn nudge(push: Int, lift: Int) {
  if Push.of(@throw.push + push) is some(next) { set_push(next) }
  if Lift.of(@throw.lift + lift) is some(next) { set_lift(next) }
}
