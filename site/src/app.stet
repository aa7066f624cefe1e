import widgets/dialog
import widgets/toasts
import widgets/tooltips
import ./collection_view { CollectionPanel }
import ./double_taps
import ./frames  // Its task starts with the page.
import ./guide { identify }
import ./help_view { Help }
import ./hunt { Hunt }
import ./keys
import ./link_view { OpenedLink }
import ./notebook
import ./throw_log { ThrowLog }
import ./octaves_view { Octaves }
import ./playback_view { PlaybackControls }
import ./readout_view { Readout }
import ./shelf
import ./shelf_view { ShelfPanel }
import ./speaker { Speaker }
import ./stage
import ./stair_view { BallPicture, StairPicture }
import ./synthesizer { Synthesizer }
import ./throw_view { ThrowPanel }

with Speaker = Synthesizer {}

// A collection is never erased without asking.
claim before notebook.erase() { dialog.confirm(accept: "Erase") returned true }

// Nor is anything recorded in it but a throw that the hunt has just decided.
claim before notebook.record(throw) {
  any Hunt.advance(_, _) returned news { news.decided.has(throw) }
}

// Those are the only writes to the slot. `set_file` has to be let off, since storage.records also
// calls it from a task of its own. So for the spares, package.stet shuts every other way in.
claim before Storage.set() {
  dialog.confirm(accept: "Erase") returned true or ThrowLog.record returned _
}

claim never uses Storage.set except [notebook.save, notebook.erase, Storage.set_file]

// A piece is never deleted without asking.
claim before shelf.delete(_) { dialog.confirm(accept: "Delete") returned true }

view Page() {
  <main class="dark" on.keydown={keys.press(event)} on.pointerdown={double_taps.press(event)}>
    <section class="stage" aria-label="The stair">
      <header>
        <h1>"The Endless Bouncing Stair"</h1>
        <div class="tools">
          <PlaybackControls/>
          <Help/>
        </div>
      </header>
      <div class="scene">
        <StairPicture stair={stage.stair}>
          <Balls/>
        </StairPicture>
        <Octaves/>
      </div>
      <Readout/>
    </section>
    <div class="desk">
      <OpenedLink/>
      <ThrowPanel/>
      <CollectionPanel/>
      <ShelfPanel/>
    </div>
    <dialog.ConfirmDialog/>
    <toasts.ToastList/>
    <tooltips.Tooltips/>
  </main>
}

view Balls() {
  camera = stage.stair.camera

  if stage.demo is some(flight) { <BallPicture flight={flight} camera={camera}/> }
  for i, flight in stage.hunt.others_in_view() key i {
    <BallPicture flight={flight} camera={camera} is_faint={true}/>
  }
  for i, member in stage.chorus.members key i {
    if member.flight.has_started() {
      <BallPicture flight={member.flight} camera={camera} replaying={identify(member.gait)}/>
    }
  }
  if stage.performance is some(performance) {
    for i, player in performance.players.filter(it => it.flight.has_started()) key i {
      <BallPicture flight={player.flight} camera={camera} replaying={identify(player.gait)}/>
    }
  }
  if stage.hunt.followed is some(flight) { <BallPicture flight={flight} camera={camera}/> }
}
