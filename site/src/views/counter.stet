// The counter, where the pancakes stand along the spindle.
import icons { Icon }
import ../rules/pancakes
import ../state/plates
import ./coach { Coach }
import ./crank { Crank }
import ./station { Station }
import ./throttle { Throttle }

pub view Counter() {
  <section class="counter" aria-label="The spindle">
    <Coach/>
    <ul class="stations" tabindex="-1">
      for cake in plates.batch { <Station cake={cake}/> }
      if plates.batch.size < pancakes.most_pancakes {
        <li class="vacancy">
          <div class="dish">
            <button on.click={plates.add()}><Icon name={icons.plus}/>"Add a pancake"</button>
          </div>
        </li>
      }
      <li><Crank/></li>
    </ul>
    <Throttle/>
  </section>
}
