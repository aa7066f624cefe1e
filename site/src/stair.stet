// The turning stair: how far it has turned, which treads are ringing, and the shape of each.
import ./flights { Place }
import ./hops { stair_speed }
import ./perspective { Camera, Point, inner_radius, middle_radius, outer_radius }
import ./tones { Note, note_of, tread_count }

// A tread that was struck this many seconds ago has long been still.
const long_ago = 60.0

// A curved edge is drawn as this many straight pieces.
const curve_pieces = 6

const quarter_turn = F64(tread_count) / 4.0

pub type Stair {
  pub readonly camera: Camera = Camera {},
  pub readonly last_note: Note = 0,
  seconds_since_struck: [F64; tread_count] = [long_ago; tread_count],
}

pub fn Stair.new() -> Stair { Stair {} }

pub fn Stair.advance(edit self, seconds: F64) {
  @camera.turned += stair_speed * seconds
  for edit since in @seconds_since_struck { since += seconds }
}

pub fn Stair.strike(edit self, tread: Int) {
  @last_note = note_of(tread)
  @seconds_since_struck[@last_note] = 0.0
}

// Balls are thrown from the near left, so that their first hops pass in front of the viewer.
pub fn Stair.throwing_tread(self) -> Int {
  ((@camera.turned - 2.0).floor().to_int() else panic("the stair has turned a finite way"))
}

// One tread as it stands now. `nose` is how many treads its nose is past the nearest point.
pub type Tread { pub readonly note: Note, nose: F64, seconds_since_struck: F64 }

// From the farthest to the nearest, which is the order to paint them in.
pub fn Stair.treads(self) -> List<Tread> {
  full_turn = F64(tread_count)
  treads = List.filled_by(tread_count, note => {
    ahead = F64(note) - @camera.turned
    nose = ahead - full_turn * ((ahead + 0.5) / full_turn).round()
    Tread { note, nose, seconds_since_struck: @seconds_since_struck[note] }
  })

  treads.sorted_by(tread => tread.nearness())
}

pub fn Tread.nearness(self) -> F64 { Camera {}.nearness(@nose + 0.5) }

pub fn Tread.sideways(self) -> F64 { Camera {}.sideways(@nose + 0.5) }

// This is 1 as a ball lands, and dies away to 0.
pub fn Tread.glow(self) -> F64 { (-2.2 * @seconds_since_struck).exp() }

// How many risers the tread has sunk on its spring.
fn Tread.dip(self) -> F64 {
  0.5 * (-4.0 * @seconds_since_struck).exp() * (16.0 * @seconds_since_struck).sin()
}

// A point on the tread's top, where `spot` is 0 at its nose and 1 at its back.
fn Tread.point(self, spot: F64, radius: F64) -> Point {
  place = Place { along: @nose + spot, height: @nose - @dip() * (1.0 - spot / 2.0) }
  Camera {}.project(place, radius: radius)
}

fn Tread.edge(self, radius: F64, from: F64, to: F64) -> List<Point> {
  List.filled_by(
    curve_pieces + 1,
    i => @point(from + (to - from) * F64(i) / F64(curve_pieces), radius),
  )
}

pub fn Tread.middle(self) -> Point { @point(0.5, middle_radius) }

pub fn Tread.top(self) -> List<Point> {
  @edge(outer_radius, 0.0, 1.0) + @edge(inner_radius, 1.0, 0.0)
}

// Risers face the viewer on the right, where the stair climbs away.
pub fn Tread.riser(self) -> List<Point> {
  if Camera {}.sideways(@nose) <= 0.0 { return [] }

  wall_under([@point(0.0, inner_radius), @point(0.0, outer_radius)])
}

// The outer wall shows on the near half of the ring.
pub fn Tread.outer_wall(self) -> List<Point> { @wall(outer_radius, -quarter_turn, quarter_turn) }

// The inner wall shows on the far half.
pub fn Tread.inner_wall(self) -> List<Point> {
  start = if @nose > 0.0 { quarter_turn } else { -3.0 * quarter_turn }
  @wall(inner_radius, start, start + 2.0 * quarter_turn)
}

// The tread's part of the wall that runs between two points along the stair.
fn Tread.wall(self, radius: F64, start: F64, end: F64) -> List<Point> {
  (from, to) = (max(start - @nose, 0.0), min(end - @nose, 1.0))
  if from < to { wall_under(@edge(radius, from, to)) } else { [] }
}

fn wall_under(edge: [Point]) -> List<Point> {
  y = perspective.height
  edge + [Point { x: edge[edge.size - 1].x, y }, Point { x: edge[0].x, y }]
}
