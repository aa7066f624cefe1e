// Shows the trick behind the endless scale: octaves that march up under a curve that stays still.
import ./perspective { Point, svg_points }
import ./stage
import ./tones { loudness_at, note_name, partials }

const width = 192.0
const height = 44.0

fn point_at(place: F64) -> Point {
  Point { x: width * place, y: height - (height - 4.0) * loudness_at(place) }
}

pub view Octaves() {
  live note = stage.stair.last_note

  <figure class="octaves" style.color="oklch(80% 0.11 {@note * 30})">
    <svg viewBox="0 0 {width} {height}" aria-hidden="true">
      <polygon points={svg_points(List.filled_by(49, i => point_at(F64(i) / 48.0)))}/>
      <path d={partials(@note).map(partial => bar(point_at(partial.height))).join("")}/>
    </svg>
    <figcaption class="muted">"{note_name(@note)} in eight octaves"</figcaption>
  </figure>
}

fn bar(top: Point) -> Text {
  "M{top.x.to_fixed(0)} {top.y.to_fixed(0)}V{height.to_fixed(0)}"
}
