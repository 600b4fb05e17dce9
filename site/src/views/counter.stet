// The counter, where the pancakes stand along the spindle.
import icons { Icon }
import ../rules/pancakes
import ../state/plates
import ../state/practice
import ./coach { Coach }
import ./crank { Crank }
import ./report
import ./station { Station }
import ./throttle { Throttle }

pub view Counter() {
  <section class="counter" aria-label="The spindle">
    <Coach/>
    if not practice.sessions.is_empty() { <Verdicts/> }
    <ul class="stations" tabindex="-1">
      for cake in plates.batch { <Station cake={cake}/> }
      if plates.batch.size < pancakes.most_pancakes {
        <li class="vacancy">
          <div class="dish">
            <button on.click={plates.add()}>
              <Icon name={icons.plus}/><span>"Add a pancake"</span>
            </button>
          </div>
        </li>
      }
      <li><Crank/></li>
    </ul>
    <Throttle/>
  </section>
}

view Verdicts() {
  live are_two = practice.sessions.size == 2

  <div class="verdicts" class.two={@are_two}>
    for topping in practice.left_to_right {
      place = practice.place_of(topping) else continue
      <div>
        if @are_two {
          <b style.color={topping.color}>{topping.label}</b>
        }
        <p class="verdict">{report.headline(practice.sessions[place])}</p>
      </div>
    }
  </div>
}
