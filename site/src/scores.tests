import ./hops { first_hop }
import ./samples { Sketch, canter, compose, first_climb, wood_canter, wood_walk }
import ./throws { Throw, all_throws }
import ./tones { note_name, note_of }
import ./trials { Trial }

const one_bar = "D 2.30, E 4.60, G 6.76, A 9.09, B 11.48"

fn written(piece: Piece) -> Text {
  score_of(piece).map(it => "{note_name(note_of(it.tread))} {it.beat.to_fixed(2)}").join(", ")
}

fn canter_in(bars: List<Int>) -> Piece { compose("Canter", 3, [Sketch { throw: canter, bars }]) }

test "a ball enters in its gait, without its throw's opening jumps" {
  expect written(canter_in([1])) == one_bar
}

test "a ball goes on through a run of bars, and starts again after a rest" {
  expect written(canter_in([1, 2])) == "{one_bar}, D 13.75, E 16.17, F♯ 18.59, A 20.86, B 23.24"
  expect written(canter_in([1, 3])) == "{one_bar}, D 26.30, E 28.60, G 30.76, A 33.09, B 35.48"
}

test "each part has its own note, bars and loudness" {
  expect written(first_climb())
    == "{one_bar}, A 13.80, B 15.64, C♯ 17.54, E♭ 19.52, F 21.55, G 23.62"
  expect score_of(first_climb())
    .all(it => it.loudness == if it.beat < 12.0 { :loud } else { :soft })
}

test "parts that play together are heard in the order that they land" {
  piece = compose("Duet", 1, [
    Sketch { throw: wood_canter, bars: [1] },
    Sketch { throw: wood_walk, note: 7, bars: [1] },
  ])
  expect written(piece)
    == "A 1.80, D 2.34, B 3.64, F 4.52, C♯ 5.54, G 6.88, E♭ 7.52, A 9.29, "
      + "F 9.55, C 11.54, G 11.62"
}

test "a piece with no parts, or whose part has no bars, is silent" {
  expect written(compose("Rest", 1, [])) == "" and written(canter_in([])) == ""
}

// A run's landings, worked out hop by hop, after the hops that lead into the gait are left out. A
// ball takes a beat to cross a tread, so beats are distances.
fn slow_landings(throw: Throw, left_out: Int, beats: F64) -> List<(Int, F64)> {
  var hop = first_hop(throw), tread = 0, beat = 0.0, made = 0
  var landings = List<(Int, F64)>()
  loop {
    :lands(jump, next) = hop.ending().outcome else panic("a gait goes on forever")
    if made >= left_out {
      tread += jump
      beat += F64(jump) + next.spot - hop.spot
      if beat >= beats { return landings }

      landings.push((tread, beat))
    }

    hop = next
    made += 1
  }
}

test "every throw that settles makes its own hops for 32 bars, and they're all in its gait" {
  for throw in all_throws() {
    trial = Trial(throw)
    round = (trial.gait() else continue).jumps.size
    expected = slow_landings(throw, trial.jumps.size - 8 * round, 384.0)
    score = score_of(compose("Long", 32, [Sketch { throw, bars: List.filled_by(32, i => i + 1) }]))
    expect score.size == expected.size
    for at, landing in score {
      expect landing.tread == expected[at].0 and (landing.beat - expected[at].1).abs() < 0.000001
      jump = landing.tread - if at == 0 { 0 } else { score[at - 1].tread }
      expect jump == trial.jumps[trial.jumps.size - round + at % round]
    }
  }
}
