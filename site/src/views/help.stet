// Explains the idea, and lists the keys.
import widgets/dialog
import widgets/shortcuts
import ../state/keys

pub view Help() {
  <dialog.Dialog aria-labelledby="help-title" on.close={keys.show_help(false)}>
    <div class="stack">
      <h2 id="help-title" tabindex="-1" autofocus>"Why does a rhythm become a chord?"</h2>
      <p>
        "Past twenty or thirty clicks a second, your ear stops counting and hears a pitch. "
        "The pancakes share one spindle, so three slices against four stay three to four at any "
        "speed. Slowly, that’s a polyrhythm. Quickly, it’s a perfect fourth."
      </p>
      <p>
        "Hold a pancake, or the letter on its fork, to hear it. Shift and that letter pins the "
        "fork down. Choose Tap to play a part yourself: its plate then reads like a clock, with "
        "early taps before a cut and late ones after it."
      </p>
      <p>
        <b>"Both hands. "</b>
        "Choose Tap on a second pancake to play two parts, each with its own key and plate. "
        "A third hands back the one that you’ve had longest."
      </p>
      <p>
        <b>"An exact tempo. "</b>
        "Type a whole number from 20 to 480 bpm under any pancake, and press Enter. "
        "It clicks at just that rate, and the others follow."
      </p>
      <p>
        <b>"Climb. "</b>
        "While you have a part, switch on Climb to speed up as it comes right. A turn is clean if "
        "you tap every one of your cuts on time, with no extra taps. After four in a row, your "
        "part with the most slices goes up by 4 bpm, as far as 480. Changing the speed, the "
        "headphone delay or one of your parts starts the count again."
      </p>
      <p>
        <b>"Wireless headphones. "</b>
        "They can bring the clicks late, so that you seem to drag. Take a part, pin it, type 50 "
        "bpm for it, and wipe the plate. With Headphone delay at 0, tap along by ear. Then type "
        "there how late you were on average, up to 500 ms, and press Enter. Your marks move to "
        "match, so you can try another number without tapping again."
      </p>
      <shortcuts.Sheet commands={keys.commands}/>
      <button class="primary" on.click={keys.show_help(false)}>"Back to breakfast"</button>
    </div>
  </dialog.Dialog>
}
