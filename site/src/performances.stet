// One play of a piece, as time passes. The notes come from its score, and the balls act them out.
import ./chorus { pace, stretch }
import ./flights { Flight, Touch }
import ./gait { Gait }
import ./pieces { Bar, Piece }
import ./scores { Landing, beat_after, runs_of, score_of }

// The ball of one run of bars, which goes at the beat `end`.
pub data Player { gait: Gait, flight: Flight, end: F64 }

// Names may repeat, so the piece that's playing is known by where it came from.
pub type Origin = shelf(id: Text) | link(fragment: Text)

pub type Performance {
  pub origin: Origin,
  pub readonly piece: Piece,
  pub readonly players: List<Player>,
  score: List<Landing>,
  played: Size = 0,
  beat: F64 = 0.0,
}
  claim @played <= @score.size

pub fn Performance.new(origin: Origin, piece: Piece) -> Performance {
  claim identical(result.score, score_of(piece)) and result.played == 0

  var players = List<Player>()
  for part in piece.parts {
    for run in runs_of(part) {
      delay = run.start() / pace * stretch(part.throw)
      flight = Flight.in_gait(part.throw, part.note, delay: delay)
      players.push(Player { gait: part.gait(), flight, end: run.end() })
    }
  }

  Performance { origin, piece, players, score: score_of(piece) }
}

// Returns the landings that have come due.
pub fn Performance.advance(edit self, seconds: F64) -> List<Landing> {
  // However time is cut into frames, the score is given out in order, once, and never early.
  claim identical(@score, old @score) and old @played <= @played
  claim identical(result[..], @score[old @played..@played])
  claim every landing in result { landing.beat <= @beat }
  claim if @score.get(@played) is some(next) { not (next.beat <= @beat) }

  @beat += pace * seconds
  @players.retain(player => @beat < player.end)
  for edit player in @players {
    _ = player.flight.advance(seconds * stretch(player.flight.throw))
  }

  from = @played
  while @played < @score.size and @score[@played].beat <= @beat { @played += 1 }

  @score[from..@played]
}

pub fn Performance.touch_of(self, landing: Landing) -> Touch {
  seconds_ago = (@beat - landing.beat) / pace
  Touch { ball: landing.ball, tread: landing.tread, seconds_ago, is_stumble: false }
}

// This is none once the piece is over.
pub fn Performance.bar(self) -> Bar? {
  for bar in 1..=@piece.last_bar {
    if @beat < beat_after(bar) { return bar }
  }

  none
}
