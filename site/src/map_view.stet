// A map of every throw of one ball, with push across and lift upward. It's the way to aim, and also
// the record of the hunt.
import ./aim
import ./guide { identify }
import ./hints { Patch, patch_size }
import ./notebook
import ./stage
import ./throws { Throw, most_lift, most_push }
import ./trials { Trial }

// Each throw has a square cell, and there's a margin of one cell all round.
const cell = 10.0
const width = cell * F64(most_push + 2)
const height = cell * F64(most_lift + 2)

fn x_of(push: Int) -> F64 { cell * (F64(push) + 0.5) }

fn y_of(lift: Int) -> F64 { height - cell * (F64(lift) + 0.5) }

fn aim_at(event: PointerEvent) {
  (across, up) = (event.x / event.width, 1.0 - event.y / event.height)
  aim.set_push((across * width / cell).floor().to_int_clamped(1, most_push))
  aim.set_lift((up * height / cell).floor().to_int_clamped(1, most_lift))
}

// A press that hasn't been let go, and the aim to go back to if it's called off.
data Drag { pointer: Int, aim_before: Throw }

var drag: Drag? = none

fn press(event: PointerEvent) {
  if event.button != 0 or (@drag is some(drag) and drag.pointer != event.id) { return }

  @drag = Drag { pointer: event.id, aim_before: aim.throw }
  aim_at(event)
}

fn release(event: PointerEvent) {
  if @drag?.pointer != event.id { return }

  is_on_map = 0.0 <= event.x <= event.width and 0.0 <= event.y <= event.height
  if not is_on_map { return call_off() }

  @drag = none
  stage.launch(aim.throw)
}

fn call_off() {
  if @drag.take() is some(drag) { aim.set(drag.aim_before) }
}

// The labels are outside the map, where no mark can cover them.
pub view ThrowMap() {
  <div class="axes">
    <span class="axis lift">"lift →"</span>
    <Plot/>
    <span class="axis push">"push →"</span>
  </div>
}

view Plot() {
  <svg
    class="map"
    viewBox="0 0 {width} {height}"
    role="img"
    aria-label="Map of throws, aimed at {aim.throw.label()}"
    on.pointerdown={press(event)}
    on.pointermove={if @drag?.pointer == event.id { aim_at(event) }}
    on.pointerup={release(event)}
    on.pointercancel={call_off()}
  >
    <Grid/>
    if aim.hint is some(hint) and hint.patch.ball == aim.throw.ball { <Hinted patch={hint.patch}/> }
    <Marks/>
    <Sight/>
  </svg>
}

view Grid() {
  <g class="grid">
    for push in 0..=most_push by patch_size {
      <path d="M{x_of(push) + cell / 2.0} {cell}V{height - cell}"/>
    }
    for lift in 0..=most_lift by patch_size {
      <path d="M{cell} {y_of(lift) - cell / 2.0}H{width - cell}"/>
    }
  </g>
}

view Hinted(patch: Patch) {
  side = cell * F64(patch_size)
  (left, bottom) = (x_of(patch.push) - cell / 2.0, y_of(patch.lift) + cell / 2.0)

  <rect class="hinted" x={left} y={bottom - side} width={side} height={side}/>
}

view Marks() {
  live ball = aim.throw.ball

  for throw in notebook.thrown.filter(it => it.ball == @ball) key throw.label() {
    <Mark throw={throw}/>
  }
}

// The longer a ball lasted, the larger its dot, since long runs are often next to a gait.
view Mark(throw: Throw) {
  trial = Trial(throw)
  (x, y) = (x_of(throw.push), y_of(throw.lift))

  if trial.gait() is some(gait) {
    species = identify(gait)
    <rect
      class="gait settled"
      x={x - 4.5}
      y={y - 4.5}
      width="9"
      height="9"
      rx="2"
      style.--gait-hue={species.hue()}
    >
      <title>{species.label}</title>
    </rect>
  } else {
    <circle class="stumbled" cx={x} cy={y} r={1.25 + F64(min(trial.jumps.size, 12)) / 4.0}/>
  }
}

view Sight() {
  (x, y) = (x_of(aim.throw.push), y_of(aim.throw.lift))

  <g class="sight">
    <line x1={x_of(0)} y1={y_of(0)} x2={x} y2={y}/>
    <circle cx={x} cy={y} r="9"/>
  </g>
}
