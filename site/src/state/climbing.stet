// Climb, which speeds the spindle up as the player gets her parts right.
import ../rules/climb
import ./motion
import ./practice

// The first turn that can count toward the next step up. It's none while Climb is off.
var first_turn: Int? = none

pub live is_on = @first_turn is not none

tested claim not (@is_on and practice.sessions.is_empty())

// A turn has to be clean in each of her parts, so her run is the shorter of theirs.
pub live clean_turns = if @first_turn is some(first) {
  practice.sessions.map(it => climb.clean_turns(it.attempt, first, motion.current_turn)).min()
    else 0
} else {
  0
}

// The turn under way doesn't count.
pub fn switch(is_wanted: Bool) {
  @first_turn = if is_wanted { motion.current_turn + 1 } else { none }
}

// For when she changes the speed, or one of her parts.
pub fn start_over() { switch(@is_on and not practice.sessions.is_empty()) }

pub fn step_up_if_earned() {
  if @clean_turns < climb.turns_needed { return }
  busiest = practice.sessions.map(it => it.attempt.slices).max() else return
  motion.climb_to(climb.faster(motion.speed, busiest))
  @first_turn = motion.current_turn
}

task judge {
  restart on @clean_turns

  step_up_if_earned()
}
