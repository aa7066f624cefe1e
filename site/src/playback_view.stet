// The controls for tempo, pausing and sound.
import icons { Icon }
import ./buttons_view { IconButton }
import ./playback

pub view PlaybackControls() {
  <IconButton label="Tempo {playback.tempo.label}" on.click={playback.next_tempo()}>
    {playback.tempo.label}
  </IconButton>
  <IconButton
    label={if playback.is_paused { "Resume" } else { "Pause" }}
    on.click={playback.toggle_pause()}
  >
    <Icon name={if playback.is_paused { icons.play } else { icons.pause }}/>
  </IconButton>
  <IconButton
    label={if playback.is_muted { "Unmute" } else { "Mute" }}
    on.click={playback.toggle_mute()}
  >
    <Icon name={if playback.is_muted { icons.volume_x } else { icons.volume_2 }}/>
  </IconButton>
}
