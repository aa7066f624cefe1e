// Keyboard shortcuts.
import widgets/shortcuts
import ./aim
import ./notebook
import ./playback
import ./stage

pub table Shortcut | keys: Str | label: Str {
  throw            | "t"       | "Throw"
  handful          | "h"       | "Throw a handful"
  less_push        | "a"       | "Less push"
  more_push        | "d"       | "More push"
  less_lift        | "s"       | "Less lift"
  more_lift        | "w"       | "More lift"
  replay           | "r"       | "Replay the collection"
  pause            | "p"       | "Pause or resume"
  mute             | "m"       | "Mute or unmute"
}

pub const commands =
  Shortcut.all.map(it => shortcuts.Command { id: it, label: it.label, keys: it.keys })

var listener = shortcuts.Listener()

pub fn press(event: KeyEvent) {
  shortcut = @listener.press(event, commands) else return
  match shortcut {
    :less_push => aim.nudge(-1, 0)
    :more_push => aim.nudge(1, 0)
    :less_lift => aim.nudge(0, -1)
    :more_lift => aim.nudge(0, 1)
    // Only the keys that aim go on working while they're held.
    _ if event.repeat => {}
    :throw => stage.launch(aim.throw)
    :handful => stage.launch_handful(aim.throw)
    :replay => if not notebook.collection.finds.is_empty() {
      stage.replay(notebook.collection.finds)
    }
    :pause => playback.toggle_pause()
    :mute => playback.toggle_mute()
  }
}
