// The device that plays the synth. It's a port so that tests can hear what the page asks for.
import browser
import sound
import worker { Kept }
import ../rules/clocks { Output }
import ../rules/sound_heard { Hearing, Sound }
import ../rules/spindle { Reading }
import ../rules/synth { Orders, Answer, Synth }

const cue_lead_seconds = 0.02

// There's an answer for each frame, so this is two seconds' worth on even the fastest screens.
const answers_kept = 500

pub port Speaker {
  // A browser allows sound only during a click or a key press, so each of those calls this.
  wake()

  // Gives the spindle's position in the sound, if that has been read since the last call.
  // `position` is where to start if the sound is just beginning.
  play(orders: Orders, position: Int) -> Reading?

  // What's reaching her ears at this time on the page's clock.
  hear(time: F64) -> Hearing
  is_broken() -> Bool
}

pub data WebAudio {}

pub WebAudio is Speaker {
  fn wake(self) { resume() }

  fn play(self, orders: Orders, position: Int) -> Reading? { exchange(orders, position) }

  fn hear(self, time: F64) -> Hearing { hearing_at(time) }

  fn is_broken(self) -> Bool { has_failed() }
}

var context: AudioContext? = none
var is_unavailable = false
var outbox: (Orders, Int)? = none
var inbox: Reading? = none

// The speed that the synth was last given. It's none until the synth has started.
var ordered_speed: F64? = none
var answers: List<Answer> = []

fn has_failed() -> Bool { @is_unavailable }

fn exchange(orders: Orders, position: Int) -> Reading? {
  @outbox = (orders, position)
  @inbox.take()
}

fn hearing_at(time: F64) -> Hearing {
  (some(audio), some(speed)) = (@context, @ordered_speed) else return :silence
  if audio.state != :running { return :silence }
  seconds = output_of(audio)?.made_at(time) else return :unclear
  :playing(Sound { seconds, answers: @answers, ordered_speed: speed })
}

action resume() {
  restart if running

  if not window.supports("AudioContext") { @is_unavailable = true }
  if @is_unavailable { return }
  audio = @context else AudioContext()
  if @context is none { @context = audio }

  // If the browser refuses, the next click or key tries again.
  if audio.state != :running {
    await audio.resume() catch _ {}
  }
}

task run_synth {
  run while @context is not none

  audio = @context else return
  var (node, kept) = await start_synth(audio) else {
    @is_unavailable = true
    return
  }

  var is_running = false
  var cue: F64? = none
  loop {
    await until @outbox is not none
    (orders, position) = @outbox.take() else continue
    @ordered_speed = orders.speed
    if not is_running { await catch_up(edit kept, orders, position) }
    is_running = audio.state == :running
    if cue is none { cue = send_cue(audio, node) }
    answer = await give_orders(edit kept, orders)

    // An answer's time is true only while the sound runs, and once the cue has reached the synth.
    if is_running and answer.cue == cue { keep_answer(audio, answer) }
  }
}

fn start_synth(audio: AudioContext) -> (AudioNode, Kept<Synth>)? {
  rate = audio.sample_rate
  (node, kept) = try await sound.keep(audio, () => Synth(rate, 0, 0.0), Synth.fill, channels: 2)
  node.connect(audio.destination)
  (node, kept)
}

// The synth stands still while the browser holds the sound back, and the picture turns on. Its
// earlier answers then no longer lead up to where it is.
fn catch_up(edit kept: Kept<Synth>, orders: Orders, position: Int) {
  @answers = []
  await kept.run((edit it) => it.jump_to(position, orders))
}

fn give_orders(edit kept: Kept<Synth>, orders: Orders) -> Answer {
  await kept.run((edit it) => {
    it.obey(orders)
    it.answer()
  })
}

// Taps are timed by the answers, and the picture follows the latest.
fn keep_answer(audio: AudioContext, answer: Answer) {
  if @answers.size == answers_kept { _ = @answers.remove(0) }
  @answers.push(answer)
  @inbox = reading(audio, answer)
}

// Tells the synth the time through its input, which a busy page can't hold up as it can a message.
// This returns the second that it's told, which has to fit in a sample.
fn send_cue(audio: AudioContext, synth_node: AudioNode) -> F64 {
  source = ConstantSourceNode(audio, offset: 0)
  source.connect(synth_node)
  source.start()
  loop {
    cue = F64(F32(audio.current_time + cue_lead_seconds))
    source.offset.set_value_at_time(cue, cue)

    // A cue that was set too late comes at some other time, so it needs another.
    if audio.current_time < cue { return cue }
  }
}

fn output_of(audio: AudioContext) -> Output? {
  stamp = audio.get_output_timestamp()
  Output { audio_seconds: try stamp.context_time, page_ms: try stamp.performance_time }
}

fn reading(audio: AudioContext, answer: Answer) -> Reading? {
  output = try output_of(audio)
  Reading { position: answer.position, time: try output.heard_at(answer.seconds) }
}
