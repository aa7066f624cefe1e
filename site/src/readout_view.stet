// Says how the ball that's being followed is getting on.
import ./gait { Jump, spell }
import ./guide { identify }
import ./repeats { repeats_needed, streak }
import ./stage
import ./trials { Verdict }

// The longest gait has five jumps, so this is room for all eight of its repeats.
const jumps_shown = 40

live is_following = stage.hunt.followed is not none
live verdict: Verdict? = stage.hunt.followed?.verdict()
live jumps: List<Jump> = if stage.hunt.followed is some(flight) { flight.jumps() } else { [] }

live repeats = match @verdict {
  some(:settled(_)) => repeats_needed
  some(:stumbled(_)) => 0
  none => streak(@jumps)?.repeats else 0
}

live headline: Text = match @verdict {
  some(:settled(gait)) => "{identify(gait).label}: {gait.rhythm()}"
  some(:stumbled(stumble)) if @jumps.is_empty() => "{stumble.label} straight away"
  some(:stumbled(stumble)) => "{stumble.label} after {@jumps.size.with_noun("jump", "jumps")}"
  none => "Listening for a gait…"
}

live detail: Text = match @verdict {
  some(:settled(gait)) => "{spell(gait.jumps)} came round eight times, and it will never stop."
  some(:stumbled(_)) if @jumps.size >= 8 => "That was a long run. Try a throw close by."
  some(:stumbled(_)) => "Most throws stumble. Try another."
  none => match streak(@jumps) {
    some(found) =>
      "{spell(found.gait.jumps)} has come round {found.repeats} times of {repeats_needed}."
    none => "Nothing is repeating yet."
  }
}

live caption: (Text, Text) = if stage.performance is some(it) and it.bar() is some(bar) {
  ("Playing {it.piece.name}", "Bar {bar} of {it.piece.last_bar}")
} else if not stage.replayed_gaits.is_empty() {
  (
    "Replaying {stage.replayed_gaits.size.with_noun("gait", "gaits")}",
    stage.replayed_gaits.map(gait => identify(gait).label).join(", "),
  )
} else if @is_following {
  (@headline, @detail)
} else {
  (
    "Find a bounce that never ends",
    "Throw a ball, with your sound on. Jumps that repeat eight times make a gait.",
  )
}

pub view Readout() {
  <div class="readout">
    <h2 aria-live="polite">{@caption.0}</h2>
    <p class="muted">{@caption.1}</p>
    if @is_following { <Progress/> }
  </div>
}

view Progress() {
  <div class="pips" role="img" aria-label="{@repeats} of {repeats_needed} repeats">
    for pip in 0..repeats_needed { <span class.lit={pip < @repeats}></span> }
  </div>
  <ol class="jumps" aria-label="Treads in each jump">
    for i, jump in @jumps[max(@jumps.size - jumps_shown, 0)..] key i {
      <li style.border-top-width="{Int(jump) * 6}px">"{jump}"</li>
    }
  </ol>
}
