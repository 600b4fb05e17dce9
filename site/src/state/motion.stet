// Keeps the spindle turning.
import ../rules/spindle { Spindle }

pub var shaft = Spindle(0.5)

// In turns a second.
pub live speed = @shaft.speed()

task turn {
  loop {
    now = await Window.next_frame()
    @shaft.advance(now)
  }
}

pub fn align(reading: spindle.Reading) { @shaft.align(reading) }
