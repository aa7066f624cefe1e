// The buttons that several views share.
import icons { Icon }
import ./performances { Origin }
import ./pieces { Piece }
import ./stage

pub view IconButton(label: Str, children: view(), ...button) {
  <button class="icon ghost" aria-label={label} data-tip={label} ...>children()</button>
}

pub view PlayButton(origin: Origin, piece: Piece, is_primary: Bool = false) {
  live is_playing = stage.bar_of(origin) is not none
  live verb = if @is_playing { "Stop" } else { "Play" }

  <button
    class="small play"
    class.primary={is_primary}
    aria-label="{@verb} {piece.name}"
    on.click={if @is_playing { stage.stop_piece(origin) } else { stage.perform(origin, piece) }}
  >
    <Icon name={if @is_playing { icons.square } else { icons.play }}/>{@verb}
  </button>
}
