// The click that a fork makes in a cut. There's no oscillator for the notes: a note is just this
// click, repeated quickly.
import math { tau }

// A sine wave that dies away, kept as a point that spirals in toward the origin.
type Ring {
  x: F64 = 0.0,
  y: F64 = 0.0,
  radians_per_sample: F64 = 0.0,
  decay_per_sample: F64 = 0.0,
  step: (F64, F64) = (0.0, 0.0),
}

// Where a point that starts at (1, 0) is after this many samples.
fn Ring.after(self, samples: F64) -> (F64, F64) {
  radius = (-@decay_per_sample * samples).exp()
  angle = @radians_per_sample * samples
  (radius * angle.cos(), radius * angle.sin())
}

fn Ring.tune(edit self, hertz: F64, decay_per_second: F64, sample_rate: F64) {
  @radians_per_sample = tau * hertz / sample_rate
  @decay_per_sample = decay_per_second / sample_rate
  @step = @after(1.0)

  // Left to itself it would fade into subnormal numbers, which are slow on some processors.
  if @x.abs() + @y.abs() < 1e-9 { (@x, @y) = (0.0, 0.0) }
}

fn Ring.strike(edit self, strength: F64, samples_ago: F64) {
  (x, y) = @after(samples_ago)
  @x += strength * x
  @y += strength * y
}

fn Ring.next_sample(edit self) -> F64 {
  (x, y) = (@x, @y)
  @x = x * @step.0 - y * @step.1
  @y = x * @step.1 + y * @step.0
  y
}

pub type Drum {
  // The synth's claims are about this count.
  pub readonly clicks: Int = 0,
  hertz: F64,
  strength: F64 = 0.0,
  thud: Ring = Ring {},
  tick: Ring = Ring {},
}

// `hertz` gives the drum its own color, so that the ear can tell the pancakes apart.
pub fn Drum.new(hertz: F64, sample_rate: F64) -> Drum {
  var drum = Drum { hertz }
  drum.tune(0.0, sample_rate)
  drum
}

// Faster clicks are shorter and softer. Each has then died away before the next, so the pitch that
// one hears is their rate, and not the drum's own ring.
pub fn Drum.tune(edit self, clicks_per_second: F64, sample_rate: F64) {
  @thud.tune(@hertz.hypot(clicks_per_second), 50.0 + 3.0 * clicks_per_second, sample_rate)
  @tick.tune(5.4 * @hertz + clicks_per_second, 190.0 + 6.0 * clicks_per_second, sample_rate)
  @strength = 0.28 + 0.27 / (1.0 + clicks_per_second / 15.0)
}

// A cut nearly always passes between two samples. Rounding to one would make high notes rough.
pub fn Drum.click(edit self, samples_ago: F64) {
  @clicks += 1
  @thud.strike(@strength, samples_ago)
  @tick.strike(0.6 * @strength, samples_ago)
}

pub fn Drum.next_sample(edit self) -> F64 { @thud.next_sample() + @tick.next_sample() }
