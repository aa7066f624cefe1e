// Draws the stair and the balls on it.
import ./flights { Flight, Place }
import ./guide { Species, identify }
import ./perspective { Camera, Point, lane_of, svg_points }
import ./stair { Stair, Tread }
import ./tones { note_name }

pub view StairPicture(stair: Stair, children: view()) {
  <svg
    class="stair"
    viewBox="0 0 {perspective.width} {perspective.height}"
    preserveAspectRatio="xMidYMax meet"
    role="img"
    aria-label="A circular staircase of twelve treads, which climbs all the way round"
  >
    <defs>
      <radialGradient id="shine" cx="0.35" cy="0.3" r="0.8">
        <stop offset="0" stop-color="white" stop-opacity="0.9"/>
        <stop offset="0.4" stop-color="white" stop-opacity="0"/>
        <stop offset="1" stop-color="black" stop-opacity="0.4"/>
      </radialGradient>
    </defs>
    for i, tread in stair.treads() key i { <TreadPicture tread={tread}/> }
    children()
  </svg>
}

// The hues go once round the color wheel, which has no top or bottom either. Light is from the
// left.
view TreadPicture(tread: Tread) {
  hue = tread.note * 30
  glow = tread.glow()
  top = 74.0 + 4.0 * tread.nearness() + 20.0 * glow
  outer = 36.0 - 9.0 * tread.sideways() + 16.0 * glow
  inner = 24.0 + 6.0 * tread.sideways() + 16.0 * glow
  middle = tread.middle()

  <g class="tread">
    <Face outline={tread.inner_wall()} lightness={inner} chroma={0.04 + 0.07 * glow} hue={hue}/>
    <Face outline={tread.riser()} lightness={50.0 + 16.0 * glow} chroma={0.07} hue={hue}/>
    <Face outline={tread.outer_wall()} lightness={outer} chroma={0.05 + 0.07 * glow} hue={hue}/>
    <Face outline={tread.top()} lightness={top} chroma={0.085 + 0.04 * glow} hue={hue}/>
    <text x={middle.x} y={middle.y}>{note_name(tread.note)}</text>
  </g>
}

view Face(outline: List<Point>, lightness: F64, chroma: F64, hue: Int) {
  <polygon points={svg_points(outline)} style.color="oklch({lightness}% {chroma} {hue})"/>
}

// A ball that stumbles is knocked off the stair, and drops into the well in the middle.
fn ball_point(flight: Flight, camera: Camera) -> Point {
  fallen = flight.fallen()
  point = camera.project(flight.place(), radius: lane_of(flight.throw) * (1.0 - 0.9 * fallen))
  Point { x: point.x, y: point.y + fallen * (300.0 * fallen - 260.0) }
}

pub view BallPicture(
  flight: Flight,
  camera: Camera,
  replaying: Species? = none,
  is_faint: Bool = false,
) {
  place = flight.place()
  point = ball_point(flight, camera)
  radius = (13.0 + 2.0 * camera.nearness(place.along)) * (1.0 - 0.6 * flight.fallen())
  lane = lane_of(flight.throw)
  shadow = camera.project(Place { along: place.along, height: place.along.floor() }, radius: lane)
  trail = flight.trail(if is_faint { 10 } else { 28 }).map(it => camera.project(it, radius: lane))
  species = replaying else flight.gait().map(identify)

  <g
    class="ball"
    class.faint={is_faint}
    class.gait={species is not none}
    style.--gait-hue={species?.hue()}
    opacity={flight.opacity()}
  >
    if not flight.has_stumbled() {
      <ellipse class="shadow" cx={shadow.x} cy={shadow.y} rx={radius} ry={radius / 2.2}/>
    }
    <g transform="translate(0 -10)">
      <polyline points={svg_points(trail)}/>
      <circle class="halo" cx={point.x} cy={point.y} r={radius * 1.7}/>
      <circle class="body" cx={point.x} cy={point.y} r={radius}/>
      <circle cx={point.x} cy={point.y} r={radius} fill="url(#shine)"/>
    </g>
  </g>
}
