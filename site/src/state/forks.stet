// Which forks are down.
import ../rules/pancakes { Topping }

// Something that holds a fork. Several can hold the same one, which lifts when the last lets go.
pub type Grip = keyboard(code: Text) | pointer(id: Int)

var grips = Map<Grip, Topping>()
var pinned = Set<Topping>()

pub fn is_gripped(topping: Topping) -> Bool { @grips.any((_, held) => held == topping) }

pub fn is_pinned(topping: Topping) -> Bool { @pinned.has(topping) }

pub fn is_down(topping: Topping) -> Bool { is_gripped(topping) or is_pinned(topping) }

pub fn press(grip: Grip, topping: Topping) { @grips[grip] = topping }

pub fn release(grip: Grip) { _ = @grips.swap_remove(grip) }

pub fn release_keys() { @grips.retain((grip, _) => grip is :pointer(_)) }

pub fn set_pinned(topping: Topping, is_on: Bool) {
  if is_on { @pinned.add(topping) } else { @pinned.swap_remove(topping) }
}

pub fn toggle_pin(topping: Topping) { set_pinned(topping, not is_pinned(topping)) }

pub fn put_away(topping: Topping) {
  set_pinned(topping, false)
  @grips.retain((_, held) => held != topping)
}

// A key that's let go in another window is never reported.
task release_on_leaving {
  loop {
    await Window.wait_for(["blur", "visibilitychange"])
    @grips = Map()
  }
}
