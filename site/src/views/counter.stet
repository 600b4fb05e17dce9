// The counter, where the pancakes stand along the spindle.
import icons { Icon }
import ../rules/pancakes
import ../state/plates
import ../state/practice
import ./coach { Coach }
import ./crank { Crank }
import ./report
import ./station { Station }
import ./throttle { Throttle }

pub view Counter() {
  <section class="counter" aria-label="The spindle">
    <Coach/>
    for session in practice.left_to_right { <p class="verdict">{report.headline(session)}</p> }
    <ul class="stations" tabindex="-1">
      for cake in plates.batch { <Station cake={cake}/> }
      if plates.batch.size < pancakes.most_pancakes {
        <li class="vacancy">
          <div class="dish">
            <button on.click={plates.add()}><Icon name={icons.plus}/>"Add a pancake"</button>
          </div>
        </li>
      }
      <li><Crank/></li>
    </ul>
    <Throttle/>
  </section>
}
