import widgets/toasts
import widgets/tooltips
import ./rules/drum
import ./rules/synth
import ./rules/taps
import ./state/climbing
import ./state/keys
import ./state/motion
import ./state/practice
import ./state/speaker { Speaker, WebAudio }
import ./views/chord { Chord }
import ./views/counter { Counter }
import ./views/help { Help }
import ./views/masthead { Masthead }
import ./views/menu { Menu }
import ./views/pancake { Paints }
import ./views/report { Report }
import ./views/timeline { Timeline }

with Speaker = WebAudio {}

// Nothing can go around the functions whose claims say when a drum clicks and how a tap is timed.
claim never uses drum.Ring.strike except [drum.Drum.click]
claim never uses drum.Drum.click except [synth.Synth.fill, synth.Synth.obey]
claim never uses taps.Attempt.add except [practice.save_tap_if_beat, taps.replay]
claim never uses practice.save_tap_if_beat except [practice.tap]
claim never uses taps.Attempt.set_delay except [practice.set_delay]
claim never uses taps.Attempt.take_back except [practice.take_back]

// Nor around the one whose claims say when Climb raises the speed.
claim never uses motion.climb_to except [climbing.step_up_if_earned]

view Page() {
  // A browser allows sound as a mouse goes down, but only as a finger lifts.
  <main
    class="light"
    on.pointerdown={Speaker.wake()}
    on.pointerup={
      Speaker.wake()
      practice.lift(event.id)
    }
    on.pointercancel={practice.take_back(event.id)}
    on.keydown={
      Speaker.wake()
      keys.key_down(event)
    }
    on.keyup={keys.key_up(event)}
  >
    <Paints/>
    <Masthead/>
    <Menu/>
    <Counter/>
    <div class="panels" class.two-parts={practice.sessions.size == 2}>
      <Timeline/>
      for session in practice.left_to_right { <Report session={session}/> }
      if practice.sessions.is_empty() { <Chord/> }
    </div>
    if keys.is_help_open { <Help/> }
    <tooltips.Tooltips/>
    <toasts.ToastList/>
  </main>
}
