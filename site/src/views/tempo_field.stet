// A pancake's rate, and a field in which to type the tempo that it should have. The field is empty
// until she types, and keeps what she typed if she leaves it.
import ../rules/pancakes { Pancake }
import ../rules/tempo { Bpm }
import ../state/motion
import ./dish
import ./number_field { NumberField }

pub view Tempo(cake: Pancake) {
  var typed = ""

  fn set(bpm: Bpm) {
    motion.set_speed(tempo.speed_for(bpm, cake.slices))
    @typed = ""
    dish.focus_newest_part(otherwise: cake.topping)
  }

  <div class="tempo">
    <NumberField
      typed={edit @typed}
      parse={tempo.parse_bpm}
      allowed="{tempo.least_bpm} to {tempo.most_bpm} bpm"
      aria-label="{cake.topping.label} tempo"
      placeholder="Set bpm"
      on.accept={set(value)}
    >
      view before() {
        <p class="rate">{tempo.describe(motion.rate(cake.slices))}</p>
      }
    </NumberField>
  </div>
}
