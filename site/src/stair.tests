fn tread_of(stair: Stair, tread: Int) -> Tread {
  stair.treads().first_where(it => it.note == note_of(tread)) else panic("every note has a tread")
}

fn is_near(a: Point, b: Point) -> Bool { (a.x - b.x).abs() + (a.y - b.y).abs() < 0.001 }

test "each tread starts one riser above the end of the last, all the way round" (tenths: u8) {
  var stair = Stair()
  stair.advance(F64(tenths) / 10.0)
  for tread in 0..12 {
    back = tread_of(stair, tread).point(1.0, outer_radius)
    nose = tread_of(stair, tread + 1).point(0.0, outer_radius)
    expect is_near(nose, Point { x: back.x, y: back.y - 27.0 })
  }
}

test "a ball is drawn on its own tread, however many turns it has climbed" (
  tread: u16,
  tenths: u8,
) {
  var stair = Stair()
  stair.advance(F64(tenths) / 10.0)
  ball = stair.camera.project(Place { along: F64(tread) + 0.5, height: F64(tread) })
  expect is_near(ball, tread_of(stair, tread).middle())
}

test "a tread that's struck glows and dips, and then comes to rest" {
  var stair = Stair()
  stair.strike(14)
  stair.advance(0.1)
  expect stair.treads().filter(it => it.glow() > 0.5 and it.dip() > 0.2).map(it => it.note) == [2]
  stair.advance(3.0)
  expect stair.treads().all(it => it.glow() < 0.01 and it.dip().abs() < 0.01)
}
