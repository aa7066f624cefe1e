// Throws whose verdicts were worked out by a separate program, for the other tests to use.
import ./collection { Collection }
import ./drafts { Draft }
import ./pieces { Bar, Loudness, Name, Piece }
import ./throws { Throw }
import ./tones { Note }

// Settles into 2 after 10 hops and 6.919 seconds.
pub const walk = Throw { ball: :rubber, push: 10, lift: 26 }

// The seconds after which it makes its first four landings.
pub const walk_landings = [0.567693, 1.224114, 1.871634, 2.524456]

// Both settle into 2·2·3 after 27 hops, the first after 18.265 seconds.
pub const canter = Throw { ball: :rubber, push: 15, lift: 20 }
pub const other_canter = Throw { ball: :rubber, push: 14, lift: 20 }

// Jumps 2, 2 and 2, and trips on a riser after 2.267 seconds.
pub const trip = Throw { ball: :rubber, push: 18, lift: 20 }

// These two are in their gaits from the first hop.
pub const wood_walk = Throw { ball: :wood, push: 12, lift: 29 }
pub const wood_canter = Throw { ball: :wood, push: 21, lift: 26 }

// Settles into 1, whose notes come soonest and closest together.
pub const tiptoe = Throw { ball: :wood, push: 1, lift: 13 }

pub data Sketch { throw: Throw, note: Note = 0, loudness: Loudness = :loud, bars: List<Int> }

pub fn compose(name: Name, last_bar: Bar, sketches: [Sketch]) -> Piece {
  var draft = Draft(Piece(name, last_bar, []))
  for at, sketch in sketches {
    draft.add_part(Collection([sketch.throw]).finds[0])
    draft.set_note(at, sketch.note)
    draft.set_loudness(at, sketch.loudness)
    for bar in 1..=last_bar {
      if not sketch.bars.has(bar) { draft.toggle(at, bar) }
    }
  }

  draft.piece()
}

pub fn first_climb() -> Piece {
  compose("First climb", 2, [
    Sketch { throw: canter, bars: [1] },
    Sketch { throw: wood_walk, note: 7, loudness: :soft, bars: [2] },
  ])
}

pub fn largest_piece() -> Piece {
  bars = List.filled_by(32, i => i + 1)
  compose("🎵".repeat(40), 32, List.filled(8, Sketch {
    throw: canter,
    note: 11,
    loudness: :medium,
    bars,
  }))
}
