// How the spindle turned before its latest changes of speed. Winding it back at the speed that it
// has now would misplace a tap that answers a click from before a change.
import ./spindle { Spindle }

// The longest headphone delay, and as much again for a press that's handled late.
const kept_ms = 1000.0

// The spindle turned like this until that time.
data Stretch { shaft: Spindle, until: F64 }

// The oldest stretch is first.
pub type Trail { stretches: List<Stretch> }

pub fn Trail.new() -> Trail { Trail { stretches: [] } }

pub fn Trail.add(edit self, shaft: Spindle, until: F64) {
  // The last second reads as it did before the change, whatever the spindle does next.
  claim every time: F64, next: Spindle {
    if until - 1000.0 <= time < until {
      identical(@shaft_at(time, next), (old self).shaft_at(time, shaft))
    }
  }

  self = @since(until - kept_ms)
  @stretches.push(Stretch { shaft, until })
}

// Just the part that's needed for this time and later ones.
pub fn Trail.since(self, time: F64) -> Trail {
  claim every later: F64, latest: Spindle {
    if later >= time {
      identical(result.shaft_at(later, latest), @shaft_at(later, latest))
    }
  }

  Trail { stretches: @stretches.filter(it => it.until > time) }
}

// The spindle as it was turning at this time. It has been `latest` since the trail ended.
pub fn Trail.shaft_at(self, time: F64, latest: Spindle) -> Spindle {
  @stretches.first_where(it => it.until > time)?.shaft else latest
}
