// Turns the spindle a sample at a time, and clicks wherever a cut passes a fork that's down.
import ./cuts { Slices }
import ./drum { Drum }

pub const voice_count = 5

const drum_hertz = [205.0, 340.0, 470.0, 265.0, 590.0]

// How much of each voice goes to the right ear.
const pans = [0.36, 0.62, 0.48, 0.7, 0.3]

// The page sends a speed once a frame. Gliding to it hides the steps.
const glide_seconds = 0.015

// `taps_made` counts up, so orders that are sent twice don't sound a tap twice.
pub data Part { slices: Slices = 1, is_held: Bool = false, taps_made: Int = 0 }

// What the page wants to hear. `speed` is in turns a second, and there's a part for each voice.
pub data Orders { speed: F64, parts: List<Part>, is_muted: Bool = false }

type Voice { part: Part = Part {}, drum: Drum, pan: F64 }

pub type Synth {
  pub readonly position: Int,
  pub readonly speed: F64,
  wanted_speed: F64,
  sample_rate: F64,
  voices: List<Voice>,
  is_muted: Bool = false,
  // The synth can't read the audio clock. So at an agreed second on that clock, its input changes
  // to the number of that second, and it counts samples from there.
  cue: F64 = 0.0,
  samples_since_cue: Int = 0,
}
  claim @voices.size == voice_count

pub fn Synth.new(sample_rate: F64, position: Int, speed: F64) -> Synth {
  claim every voice in result.voices { voice.drum.clicks == 0 and not voice.part.is_held }

  voices = List.filled_by(voice_count, i => {
    Voice { drum: Drum(drum_hertz[i], sample_rate), pan: pans[i] }
  })

  Synth { position, speed, wanted_speed: speed, sample_rate, voices }
}

// Joins a spindle that has been turning in silence, without sounding what happened meanwhile.
pub fn Synth.jump_to(edit self, position: Int, orders: Orders) {
  claim @position == position and @follows(orders)
  claim every i, voice in @voices { voice.drum.clicks == (old @voices)[i].drum.clicks }

  @position = position
  @speed = orders.speed
  for i, edit voice in @voices { voice.part = orders.parts.get(i) else Part {} }

  @obey(orders)
}

pub fn Synth.obey(edit self, orders: Orders) {
  claim @position == old @position and @follows(orders)

  // Only a new tap makes a click. Wiping the plate, which lowers the count, doesn't.
  claim every i, was in old @voices {
    @voices[i].drum.clicks - was.drum.clicks
      == (@voices[i].part.taps_made - was.part.taps_made).clamp(0, 1)
  }

  @wanted_speed = orders.speed
  @is_muted = orders.is_muted
  for i, edit voice in @voices {
    part = orders.parts.get(i) else Part {}
    if part.taps_made > voice.part.taps_made { voice.drum.click(0.0) }
    voice.part = part
  }
}

// The synth's answer to its orders. The spindle is at this position at this second on the audio
// clock, and turns on at this speed. That second is counted from `cue`, and means nothing until the
// cue has come.
pub data Answer { position: Int, seconds: F64, speed: F64, cue: F64 }

// A glide ends up where the spindle would if it kept its speed that long, and then changed at once.
pub fn Synth.answer(self) -> Answer {
  Answer {
    position: @position + cuts.to_ticks(@speed * glide_seconds),
    seconds: @cue + F64(@samples_since_cue) / @sample_rate + glide_seconds,
    speed: @wanted_speed,
    cue: @cue,
  }
}

// Reads a block of input, and fills it with left and right samples in turn.
pub fn Synth.fill(edit self, edit block: [F32]) {
  // A held pancake clicks once for each cut that passes, and any other doesn't click at all.
  claim clicked_at_each_cut(old @voices, @voices, old @position, @position)

  // It never turns back, so no cut can come round early for a second click.
  claim @position >= old @position

  for edit voice in @voices {
    voice.drum.tune(@speed * F64(voice.part.slices), @sample_rate)
  }

  for frame in 0..block.size / 2 {
    @keep_time(F64(block[2 * frame]))
    @turn_one_sample()
    (left, right) = @mix()
    block[2 * frame] = F32(left)
    block[2 * frame + 1] = F32(right)
  }
}

fn Synth.keep_time(edit self, input: F64) {
  if input != @cue { (@cue, @samples_since_cue) = (input, 0) }
  @samples_since_cue += 1
}

fn Synth.turn_one_sample(edit self) {
  claim clicked_at_each_cut(old @voices, @voices, old @position, @position)
  claim @position >= old @position

  @speed += (@wanted_speed - @speed) / (glide_seconds * @sample_rate)
  from = @position
  @position += max(cuts.to_ticks(@speed / @sample_rate), 0)
  for edit voice in @voices { voice.turn(from, @position) }
}

fn Voice.turn(edit self, from: Int, to: Int) {
  require from <= to
  claim @part == old @part and @drum.clicks == old @drum.clicks + clicks_due(@part, from, to)

  if not @part.is_held { return }
  for cut in cuts.next_cut(from, @part.slices)..cuts.next_cut(to, @part.slices) {
    @drum.click(F64(to - cuts.position_of(cut, @part.slices)) / F64(to - from))
  }
}

fn Synth.mix(edit self) -> (F64, F64) {
  var left = 0.0, right = 0.0
  for edit voice in @voices {
    sample = voice.drum.next_sample()
    left += sample * (1.0 - voice.pan)
    right += sample * voice.pan
  }

  // Every fork clicks at once on the starting line, and tanh keeps that peak from clipping.
  if @is_muted { (0.0, 0.0) } else { (left.tanh(), right.tanh()) }
}

spec fn Synth.follows(self, orders: Orders) -> Bool {
  if @is_muted != orders.is_muted or not identical(@wanted_speed, orders.speed) { return false }
  every i, voice in @voices {
    if i < orders.parts.size { voice.part == orders.parts[i] } else { not voice.part.is_held }
  }
}

spec fn clicks_due(part: Part, from: Int, to: Int) -> Int {
  if part.is_held { cuts.passed(from, to, part.slices) } else { 0 }
}

spec fn clicked_at_each_cut(before: [Voice], after: [Voice], from: Int, to: Int) -> Bool {
  after.size == before.size and every i in 0..before.size {
    after[i].part == before[i].part
      and after[i].drum.clicks == before[i].drum.clicks + clicks_due(before[i].part, from, to)
  }
}
