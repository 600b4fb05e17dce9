// Where a pancake's cuts are, and when they pass its fork.
//
// A position is how far the spindle has turned since it left the starting line, in whole ticks. A
// pancake has no position of its own, so no two of them can drift apart.

pub const most_slices = 16

pub type Slices = Int where 1 <= it <= most_slices

// Every count of slices divides 720,720, so every cut is on a whole tick.
pub const ticks_per_turn = 720_720_000

pub fn slice_width(slices: Slices) -> Int {
  // The slices are equal, and there's nothing left over.
  claim result * slices == ticks_per_turn

  ticks_per_turn / slices
}

// Cuts are numbered as they reach the fork, and the numbers go on rising from turn to turn.
pub fn position_of(cut: Int, slices: Slices) -> Int {
  claim result * slices == cut * ticks_per_turn

  cut * slice_width(slices)
}

// The first cut that's at this position or after it.
pub fn next_cut(position: Int, slices: Slices) -> Int {
  claim (result - 1) * ticks_per_turn < position * slices <= result * ticks_per_turn

  position.ceil_div(slice_width(slices))
}

// How many cuts pass the fork in a move. One that's exactly at `to` belongs to the next move.
pub fn passed(from: Int, to: Int, slices: Slices) -> Int {
  next_cut(to, slices) - next_cut(from, slices)
}

// A position that's halfway between two cuts goes to the later one.
pub fn nearest(position: Int, slices: Slices) -> Int {
  claim every other: Int {
    distance(position, result, slices) <= distance(position, other, slices)
  }

  claim distance(position, result, slices) < distance(position, result + 1, slices)

  width = slice_width(slices)
  (position + width / 2).floor_div(width)
}

// Cut k is k/slices of a turn along. This is scaled by `slices`, so that it needs no division.
pub spec fn distance(position: Int, cut: Int, slices: Slices) -> Int {
  max(position * slices - cut * ticks_per_turn, cut * ticks_per_turn - position * slices)
}

// Turns are numbered from 0, and each begins on its starting line.
pub fn turn_at(position: Int) -> Int {
  claim result * ticks_per_turn <= position < (result + 1) * ticks_per_turn

  position.floor_div(ticks_per_turn)
}

pub fn to_turns(ticks: Int) -> F64 { F64(ticks) / F64(ticks_per_turn) }

pub fn to_ticks(turns: F64) -> Int {
  (turns * F64(ticks_per_turn)).round().to_int() else panic("no spindle turns that far")
}

// Wherever a turn begins, one cut passes in it for each slice.
pub proof fn one_cut_per_slice_per_turn(from: Int, to: Int, slices: Slices) {
  require from <= Int.max_value() - ticks_per_turn, to == from + ticks_per_turn
  claim passed(from, to, slices) == slices
}

// However a move is divided, as by a change of speed, no cut is lost or counted twice.
pub proof fn moves_add_up(from: Int, middle: Int, to: Int, slices: Slices) {
  claim passed(from, middle, slices) + passed(middle, to, slices) == passed(from, to, slices)
}

// The move that crosses the starting line passes a cut of every pancake.
pub proof fn all_share_the_starting_line(from: Int, to: Int, turn: Int, slices: Slices) {
  require from <= turn * ticks_per_turn < to
  claim passed(from, to, slices) >= 1
}
