// The collection, with a place for every gait in the field guide.
import icons { Icon }
import widgets/dialog
import ./aim
import ./collection { Find }
import ./gait { Gait, spell }
import ./guide { Species }
import ./notebook
import ./stage

action start_over() {
  skip if running

  detail = "This erases your collection, and every mark on the maps. "
    + "A piece that’s playing stops, but your pieces are all kept, and can still be played."
  if await dialog.confirm("Start over?", detail: detail, accept: "Erase", is_destructive: true) {
    stage.clear()
    notebook.erase()
  }
}

pub view CollectionPanel() {
  <section aria-labelledby="collection-title">
    <header>
      <h2 id="collection-title">
        "Collection " <small>"{notebook.collection.finds.size} of {Species.all.size}"</small>
      </h2>
      <button
        class="small"
        disabled={notebook.collection.finds.all(find => stage.replayed_gaits.has(find.gait))}
        on.click={stage.replay(notebook.collection.finds)}
      >
        <Icon name={icons.play}/>"Play all"
      </button>
      <button class="small" disabled={not stage.is_playing} on.click={stage.stop_playing()}>
        <Icon name={icons.square}/>"Stop"
      </button>
    </header>
    if notebook.collection.finds.is_empty() {
      <p class="muted">"No gaits yet. Each one that you find is kept here, with its throw."</p>
    }
    <ul class="finds">
      for species in Species.all {
        if notebook.collection.get(species.gait()) is some(find) {
          <Card species={species} find={find}/>
        }
      }
    </ul>
    <Missing/>
    if not notebook.thrown.is_empty() {
      <button class="ghost small muted start-over" on.click={start_over()}>"Start over…"</button>
    }
  </section>
}

view Missing() {
  missing = Species.all.filter(species => not notebook.collection.has(species.gait()))

  if missing.is_empty() {
    <p class="complete">"That’s every gait on the stair. Play them all, and climb forever."</p>
  } else {
    <p class="muted">"Still out there. Choose one for a hint."</p>
    <div class="missing">
      for species in missing {
        <button
          class="small"
          aria-label="Hint for {species.label}"
          aria-pressed={aim.hint?.species == species}
          on.click={aim.toggle_hint(species)}
        >
          {species.label}
        </button>
      }
    </div>
  }
}

view Card(species: Species, find: Find) {
  live is_playing = stage.replayed_gaits.has(find.gait)

  fn throw_again() {
    aim.set(find.throw)
    stage.launch(find.throw)
  }

  <li class="gait" class.playing={@is_playing} style.--gait-hue={species.hue()}>
    <h3>{species.label} " " <small>{spell(find.gait.jumps)}</small></h3>
    <button
      class="play plain"
      aria-label="Play {species.label}"
      aria-pressed={@is_playing}
      on.click={stage.toggle_replay(find)}
    >
      <Icon name={if @is_playing { icons.square } else { icons.play }}/>
    </button>
    <Arcs gait={find.gait}/>
    <p class="muted">{find.gait.rhythm()}</p>
    <button class="link" title="Throw it again" on.click={throw_again()}>
      {find.throw.label()}
    </button>
  </li>
}

// One round of the gait, and a fainter second one to show that it goes on.
view Arcs(gait: Gait) {
  round =
    gait.jumps.map(jump => "q{Int(jump) * 5} {-8 - Int(jump) * 8} {Int(jump) * 10} 0").join(" ")

  <svg viewBox="0 0 184 28" aria-hidden="true">
    <path d="M2 26 {round} {round}" opacity="0.3"/>
    <path class="round" d="M2 26 {round}"/>
  </svg>
}
