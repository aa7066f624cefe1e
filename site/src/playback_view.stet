// The controls for tempo, pausing and sound.
import icons { Icon }
import ./stage

pub view PlaybackControls() {
  <IconButton label="Tempo {stage.tempo.label}" on.click={stage.next_tempo()}>
    {stage.tempo.label}
  </IconButton>
  <IconButton
    label={if stage.is_paused { "Resume" } else { "Pause" }}
    on.click={stage.toggle_pause()}
  >
    <Icon name={if stage.is_paused { icons.play } else { icons.pause }}/>
  </IconButton>
  <IconButton label={if stage.is_muted { "Unmute" } else { "Mute" }} on.click={stage.toggle_mute()}>
    <Icon name={if stage.is_muted { icons.volume_x } else { icons.volume_2 }}/>
  </IconButton>
}

pub view IconButton(label: Str, children: view(), ...button) {
  <button class="icon ghost" aria-label={label} data-tip={label} ...>children()</button>
}
