// The button that plays a piece.
import icons { Icon }
import ./pieces { Piece }
import ./stage

pub view PlayButton(id: Str, piece: Piece, is_primary: Bool = false) {
  live is_playing = stage.bar_of(id) is not none
  live verb = if @is_playing { "Stop" } else { "Play" }

  <button
    class="small play"
    class.primary={is_primary}
    aria-label="{@verb} {piece.name}"
    on.click={if @is_playing { stage.stop_piece(id) } else { stage.perform(id, piece) }}
  >
    <Icon name={if @is_playing { icons.square } else { icons.play }}/>{@verb}
  </button>
}
