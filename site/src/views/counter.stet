// The counter, where the pancakes stand along the spindle.
import icons { Icon }
import ../rules/pancakes
import ../state/plates
import ../state/practice
import ./coach { Coach }
import ./crank { Crank }
import ./report
import ./station { Station }
import ./throttle { Throttle }

pub view Counter() {
  <section class="counter" aria-label="The spindle">
    <Coach/>
    if not practice.sessions.is_empty() { <Verdicts/> }
    <ul class="stations" tabindex="-1">
      for cake in plates.batch { <Station cake={cake}/> }
      if plates.batch.size < pancakes.most_pancakes {
        <li class="vacancy">
          <div class="dish">
            <button on.click={plates.add()}>
              <Icon name={icons.plus}/><span>"Add a pancake"</span>
            </button>
          </div>
        </li>
      }
      <li><Crank/></li>
    </ul>
    <Throttle/>
  </section>
}

view Verdicts() {
  live are_two = practice.sessions.size == 2

  <div class="verdicts" class.two={@are_two}>
    for session in practice.left_to_right {
      <div>
        if @are_two {
          <b style.color={session.topping.color}>{session.topping.label}</b>
        }
        <p class="verdict">{report.headline(session)}</p>
      </div>
    }
  </div>
}
