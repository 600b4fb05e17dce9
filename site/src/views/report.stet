// A still copy of one of the player's plates, and what its marks add up to.
import ../rules/pancakes { Pancake }
import ../rules/score { Mark, Verdict }
import ../state/band
import ../state/motion
import ../state/practice { Session }
import ./marks { Marks, Symbol }
import ./pancake { Batter, Plate, Slicing }

// A smaller lean than this is just chance.
const least_lean_ms = 15.0

pub view Report(session: Session) {
  live cake = Pancake { topping: session.topping, slices: session.attempt.slices }
  live marks = practice.marks(session.topping)
  live streak = score.streak(session.attempt)
  live owner: HtmlName = "owner-{session.topping.name}"

  <section class="panel report" id="report-{session.topping.name}" aria-labelledby={@owner}>
    <StillPlate cake={@cake}/>
    <div class="figures">
      <p class="owner" id={@owner} style.color={session.topping.color}>
        "{session.topping.label} "<kbd>{session.topping.letter}</kbd>
      </p>
      <h2>{headline(session)}</h2>
      <p class="advice">{advice(session, @marks)}</p>
      <Tally marks={@marks}/>
      <p class="streak">"Streak: {@streak.current}. Best: {@streak.best}."</p>
      <div class="row">
        <button class="small" aria-describedby={@owner} on.click={wipe(@cake)}>
          "Wipe the plate"
        </button>
        <button class="small" aria-describedby={@owner} on.click={band.hand_back(session.topping)}>
          "Hand it back"
        </button>
      </div>
    </div>
  </section>
}

// The focus goes back to the plate, so that the next Space is a tap and not another wipe.
fn wipe(cake: Pancake) {
  practice.begin(cake)
  Window.focus("still-{cake.topping.name}")
}

view StillPlate(cake: Pancake) {
  <button
    id="still-{cake.topping.name}"
    class="still-plate plain"
    aria-label="Tap"
    aria-describedby="owner-{cake.topping.name}"
    autofocus
    on.pointerdown={
      if event.button == 0 {
        practice.tap(cake.topping, event.time_stamp, pointer: event.id)
      }
    }
    on.keydown={
      if event.key is " " | "Enter" and not event.repeat {
        practice.tap(cake.topping, event.time_stamp)
      }
    }
  >
    <svg viewBox="-120 -120 242 246" aria-hidden="true" style.color={cake.topping.color}>
      <Plate/>
      <Marks cake={cake} spacing={12.0}/>
      <g transform="scale(0.72)"><Batter topping={cake.topping}/><Slicing pancake={cake}/></g>
    </svg>
  </button>
}

view Tally(marks: [Mark]) {
  <ul class="tally" aria-label="The last {score.turns_shown} turns">
    for verdict in Verdict.all {
      <li>
        <svg viewBox="-7 -7 14 14" aria-hidden="true"><Symbol verdict={verdict}/></svg>
        "{verdict.label} "<b>"{marks.count(mark => mark.verdict == verdict)}"</b>
      </li>
    }
  </ul>
}

pub fn headline(session: Session) -> Text {
  if motion.speed == 0.0 { return "Crank it to carry on" }
  if not session.is_beat() { return "Too fast to tap" }
  tap = session.attempt.taps.last() else return "Your turn"
  mark = score.mark_of(tap.judgment else return "Can’t judge that tap")
  match mark.verdict {
    :early => "{-mark.error_ms} ms early"
    :late => "{mark.error_ms} ms late"
    :extra => "That cut was already tapped"
    :on_time | :missed => mark.verdict.label
  }
}

fn advice(session: Session, marks: [Mark]) -> Text {
  if session.attempt.taps.last() is some(tap) and tap.judgment is none {
    return "The page can’t tell what you were hearing just then."
  }

  averages = score.averages(marks)
    else return "Each tap leaves a mark. Within {score.tolerance_ms} ms of a cut is on time."

  summary = "In the last {score.turns_shown} turns, you were {averages.error_ms.to_fixed(0)} ms off on average."
  if averages.lean_ms.abs() < least_lean_ms { return summary }
  "{summary} You tend to {if averages.lean_ms < 0.0 { "rush" } else { "drag" }}."
}
