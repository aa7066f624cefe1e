// A piece of music, as it's played, saved and sent. It holds all that it takes to play it, so it
// doesn't depend on the collection that it was made from. drafts.stet has the ways to edit one.
import json { Json }
import ./gait { Gait }
import ./throws { Throw }
import ./tones { Note }
import ./trials { Trial }

pub const longest_name = 40
pub const most_bars = 32
pub const most_parts = 8

pub type Name = Text where 1 <= it.char_count() <= longest_name

// Bars are numbered from 1, so a piece's last bar is also its length.
pub type Bar = Int where 1 <= it <= most_bars

pub table Loudness | label: Str | volume: F64 {
  soft             | "Soft"     | 0.3
  medium           | "Medium"   | 0.55
  loud             | "Loud"     | 1.0
}

// Only the throw is kept, and the gait is worked out from it, so the two can't disagree.
pub type Part {
  pub readonly throw: Throw,
  pub readonly note: Note,
  pub readonly loudness: Loudness,
  pub readonly bars: Set<Bar>,
}
  claim Trial(@throw).gait() is not none

pub fn Part.new(throw: Throw, note: Note, loudness: Loudness, take bars: Set<Bar>) -> Part {
  proved require Trial(throw).gait() is not none

  Part { throw, note, loudness, bars }
}

pub fn Part.gait(self) -> Gait {
  claim Trial(@throw).gait() == result

  Trial(@throw).gait() else panic("a part's throw settles")
}

pub type Piece {
  pub readonly name: Name,
  pub readonly last_bar: Bar,
  pub readonly parts: List<Part>,
}
  claim @parts.size <= 8
  claim @parts.all(part => part.bars.all(bar => bar <= @last_bar))

// A piece as it's saved or sent, which may turn out not to be playable.
pub data Written is Json { name: Name, last_bar: Bar, parts: List<WrittenPart> }
pub data WrittenPart is Json { throw: Throw, note: Note, loudness: Loudness, bars: Set<Bar> }

pub Piece is StandIn {
  fn stand_in(self) -> Written { @written() }

  fn from_stand_in(take written: Written) -> Piece? { written.playable() }
}

pub fn Piece.written(self) -> Written {
  Written { name: @name, last_bar: @last_bar, parts: @parts.map(part => part.written()) }
}

fn Part.written(self) -> WrittenPart {
  WrittenPart { throw: @throw, note: @note, loudness: @loudness, bars: @bars }
}

// It's taken whole or refused whole.
pub fn Written.playable(self) -> Piece? {
  claim if result is some(piece) { identical(piece.written(), self) }
  claim (result is none)
    == (@parts.size > 8 or any part in @parts {
      Trial(part.throw).gait() is none or part.bars.any(bar => bar > @last_bar)
    })

  if @parts.size > most_parts { return none }

  var parts = List<Part>()
  for part in @parts {
    WrittenPart { throw, note, loudness, bars } = part
    if Trial(throw).gait() is none or not bars.all(bar => bar <= @last_bar) { return none }

    parts.push(Part { throw, note, loudness, bars })
  }

  Piece { name: @name, last_bar: @last_bar, parts }
}

// A piece that has been saved is never refused, or changed, for what it holds.
pub proof fn stays_playable(piece: Piece) {
  claim if piece.written().playable() returns again { identical(again, some(piece)) }
}

pub fn Piece.new(name: Name, last_bar: Bar, take parts: List<Part>) -> Piece {
  proved require parts.size <= most_parts
  proved require parts.all(part => part.bars.all(bar => bar <= last_bar))

  Piece { name, last_bar, parts }
}

pub fn Piece.summary(self) -> Text {
  "{@last_bar.with_noun("bar", "bars")}, {@parts.size.with_noun("part", "parts")}"
}

// How many parts play in the fullest bar.
pub fn Piece.most_at_once(self) -> Int {
  var most = 0
  for bar in 1..=@last_bar { most = max(most, @parts.count(part => part.bars.has(bar))) }

  most
}

pub fn Piece.is_full(self) -> Bool { @parts.size == most_parts }
