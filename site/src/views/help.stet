// Explains the idea, and lists the keys.
import widgets/dialog
import widgets/shortcuts
import ../state/keys

pub view Help() {
  <dialog.Dialog aria-labelledby="help-title" on.close={keys.show_help(false)}>
    <div class="stack">
      <h2 id="help-title" tabindex="-1" autofocus>"Why does a rhythm become a chord?"</h2>
      <p>
        "Past twenty or thirty clicks a second, your ear stops counting and hears a pitch. "
        "The pancakes share one spindle, so three slices against four stay three to four at any "
        "speed. Slowly, that’s a polyrhythm. Quickly, it’s a perfect fourth."
      </p>
      <p>
        "Hold a pancake, or the letter on its fork, to hear it. Shift and that letter pins the "
        "fork down. Choose Tap to play a part yourself: its plate then reads like a clock, with "
        "early taps before a cut and late ones after it."
      </p>
      <shortcuts.Sheet commands={keys.commands}/>
      <button class="primary" on.click={keys.show_help(false)}>"Back to breakfast"</button>
    </div>
  </dialog.Dialog>
}
