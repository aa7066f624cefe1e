// Every note of a piece, and its beat. A score is worked out from the piece alone, so the tempo,
// the frames, the stair's turning and the collection can't change it.
import ./chorus { pace, stretch }
import ./flights { Flight }
import ./pieces { Bar, Loudness, Part, Piece, most_bars }
import ./throws { Ball }

// A beat is the time that a replayed ball takes to climb one tread.
const beats_in_bar = 12

// Beats count from the start of the piece.
pub fn beat_after(bars: Int) -> F64 { F64(bars * beats_in_bar) }

// Bars in which a part plays without a break.
pub data Run { first: Bar, last: Bar }

pub fn Run.start(self) -> F64 { beat_after(@first - 1) }

pub fn Run.end(self) -> F64 { beat_after(@last) }

pub fn runs_of(part: Part) -> List<Run> {
  claim every bar: Bar {
    part.bars.has(bar) == any run in result { run.first <= bar <= run.last }
  }

  claim every run in result { run.first <= run.last }
  claim every at in 1..result.size { result[at - 1].last + 1 < result[at].first }

  var runs = List<Run>()
  for bar in 1..=most_bars {
    if not part.bars.has(bar) { continue }

    if runs.last() is some(run) and run.last == bar - 1 {
      runs[runs.size - 1].last = bar
    } else {
      runs.push(Run { first: bar, last: bar })
    }
  }

  runs
}

pub data Landing { beat: F64, tread: Int, ball: Ball, loudness: Loudness }

// In the order that they're heard.
pub fn score_of(piece: Piece) -> List<Landing> uses nothing {
  piece.parts
    .flat_map(part => runs_of(part).flat_map(run => landings_in(part, run)))
    .sorted_by(landing => landing.beat)
}

fn landings_in(part: Part, run: Run) -> List<Landing> {
  claim every landing in result { landing.beat < F64(12 * run.last) }

  seconds_a_beat = stretch(part.throw) / pace
  var flight = Flight.in_gait(part.throw, part.note)
  touches = flight.advance((run.end() - run.start()) * seconds_a_beat)
  landings = touches.map(touch => Landing {
    beat: run.end() - touch.seconds_ago / seconds_a_beat,
    tread: touch.tread,
    ball: touch.ball,
    loudness: part.loudness,
  })

  landings.filter(landing => landing.beat < run.end())
}
