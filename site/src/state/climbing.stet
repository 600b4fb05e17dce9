// Climb, which speeds the spindle up as the player gets her parts right.
import ../rules/climb
import ../rules/cuts
import ../rules/tempo
import ./motion
import ./practice

// The first turn that can count toward the next step up. It's none while Climb is off.
var first_turn: Int? = none

pub live is_on = @first_turn is not none

tested claim not (@is_on and practice.sessions.is_empty())

// A turn is judged once she has heard the line that ends it.
live heard_turn = motion.turn_before(practice.delay)

// A turn has to be clean in each of her parts, so her run is the shorter of theirs.
pub live clean_turns = if @first_turn is some(first) {
  current = @heard_turn
  practice.sessions.map(it => climb.clean_turns(it.attempt, first, current)).min() else 0
} else {
  0
}

// The turn under way doesn't count.
pub fn switch(is_wanted: Bool) {
  @first_turn = if is_wanted { motion.current_turn + 1 } else { none }
}

// For when she changes the speed, the delay or one of her parts.
pub fn restart_count() { switch(@is_on and not practice.sessions.is_empty()) }

pub fn step_up_if_earned() {
  spec was = (old motion.shaft).speed()
  spec heard_at = old motion.shaft.time - F64(old practice.delay)
  spec heard = (old motion.past).shaft_at(heard_at, old motion.shaft)
  spec line = cuts.turn_at(heard.position_at(heard_at))
  spec is_earned = old @first_turn is some(first)
    and first <= line - 4
    and not (old practice.sessions).is_empty()
    and every part in old practice.sessions {
      every turn in line - 4..line { climb.was_clean(turn, part.attempt) }
    }

  // The speed changes only after four clean turns in a row, and then the count starts again.
  claim if is_earned { @first_turn == line } else { motion.shaft.speed() == was }

  // The step is that of her part with the most slices.
  claim every part in practice.sessions {
    is_busiest = every other in practice.sessions { other.attempt.slices <= part.attempt.slices }
    if is_earned and is_busiest and was > 0.0 {
      motion.shaft.speed() == climb.faster(was, part.attempt.slices)
    }
  }

  // It never slows down, or makes a part of hers too fast to tap.
  claim motion.shaft.speed() >= was
  claim every part in practice.sessions {
    slices = F64(part.attempt.slices)
    if tempo.zone(was * slices) == :beat { tempo.zone(motion.shaft.speed() * slices) == :beat }
  }

  if @clean_turns < climb.turns_needed { return }
  busiest = practice.sessions.map(it => it.attempt.slices).max() else return
  @first_turn = @heard_turn
  motion.climb_to(climb.faster(motion.speed, busiest))
}

task judge {
  restart on @clean_turns

  step_up_if_earned()
}
