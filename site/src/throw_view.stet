// The controls for setting a throw and making it.
import ./aim
import ./map_view { ThrowMap }
import ./stage
import ./throws { Ball, most_lift, most_push }

pub view ThrowPanel() {
  <section aria-labelledby="throw-title">
    <header>
      <h2 id="throw-title" tabindex="-1">"Set a throw"</h2>
      <div class="segmented" role="group" aria-label="Ball">
        for ball in Ball.all {
          <button aria-pressed={ball == aim.throw.ball} on.click={aim.set_ball(ball)}>
            {ball.label}
          </button>
        }
      </div>
    </header>
    <ThrowMap/>
    <Legend/>
    <Sliders/>
    <div class="buttons">
      <button class="primary" on.click={stage.launch(aim.throw)}>"Throw"</button>
      <button on.click={stage.launch_handful(aim.throw)}>"Throw a handful"</button>
    </div>
  </section>
}

view Legend() {
  <p class="legend muted" aria-live="polite">
    if aim.hint is some(hint) {
      <strong>"Look for {hint.species.label} with {hint.patch.label()}."</strong>
    } else {
      "Press on the map to aim, and let go to throw. "
      "Squares are gaits. Dots are stumbles, and the larger ones lasted longer."
    }
  </p>
}

view Sliders() {
  <div class="sliders">
    <label for="push">"Push"</label>
    <input
      id="push"
      type="range"
      min="1"
      max={most_push}
      value={aim.throw.push}
      on.input={aim.set_push(value)}
    />
    <span class="number">"{aim.throw.push}"</span>
    <label for="lift">"Lift"</label>
    <input
      id="lift"
      type="range"
      min="1"
      max={most_lift}
      value={aim.throw.lift}
      on.input={aim.set_lift(value)}
    />
    <span class="number">"{aim.throw.lift}"</span>
  </div>
}
