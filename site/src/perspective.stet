// Where things on the stair appear in the picture.
//
// This is Penrose's trick, bent into a circle. The stair really does climb, but it also creeps
// toward the viewer by just enough to hide that, so its top meets its bottom.
import math { tau }
import ./flights { Place }
import ./throws { Throw }
import ./tones { tread_count }

pub const width = 800.0
pub const height = 690.0
pub const inner_radius = 215.0
pub const outer_radius = 355.0
pub const middle_radius = (inner_radius + outer_radius) / 2.0

pub data Point { x: F64, y: F64 }

pub const center = Point { x: width / 2.0, y: 395.0 }

const riser_height = 27.0

// How much a circle on the ground is flattened by being seen from the side.
const flattening = 0.47

// Hops are drawn at about this fraction of their height. Glass can bounce 41 risers, so to keep it
// in the picture, the fraction shrinks as a ball climbs, and is halved at `halving_height`.
const hop_scale = 0.38
const halving_height = 30.0

// `turned` is the point along the stair that's nearest the viewer. It grows as the stair turns.
pub data Camera { turned: F64 = 0.0 }

fn Camera.angle(self, along: F64) -> F64 { (along - @turned) * tau / F64(tread_count) }

// From -1 at the far side of the ring to 1 at the near side.
pub fn Camera.nearness(self, along: F64) -> F64 { @angle(along).cos() }

// From -1 at the left of the ring to 1 at the right.
pub fn Camera.sideways(self, along: F64) -> F64 { @angle(along).sin() }

pub fn Camera.project(self, place: Place, radius: F64 = middle_radius) -> Point {
  ground = center.y + radius * flattening * @nearness(place.along)
  Point {
    x: center.x + radius * @sideways(place.along),
    y: ground - riser_height * (0.5 + squashed(place.height - place.along)),
  }
}

// The radius at which a ball is drawn. The nine balls of a handful each get a lane of their own.
pub fn lane_of(throw: Throw) -> F64 {
  lane = throw.push % 3 * 3 + throw.lift % 3
  middle_radius + 11.0 * F64(lane - 4)
}

// Heights are true among the treads, and ease into `hop_scale` above the line of their noses.
fn squashed(risers: F64) -> F64 {
  if risers <= 0.0 { return risers }

  hop_scale * risers / (1.0 + risers / halving_height) + (1.0 - hop_scale) * risers / (1.0 + risers)
}

// The `points` of an SVG polygon or polyline.
pub fn svg_points(points: [Point]) -> Text {
  points.map(point => "{point.x.to_fixed(1)},{point.y.to_fixed(1)}").join(" ")
}
