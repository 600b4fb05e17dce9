// Which forks are down.
import ../rules/pancakes { Topping }

// Something that holds a fork. Several can hold the same one, which lifts when the last lets go.
pub type Grip = keyboard(code: Text) | pointer(id: Int)

var grips = Map<Grip, Topping>()
var pinned = Set<Topping>()

// The keys that are down, even one that holds no fork because it has tapped or has no pancake.
var keys_down = Map<Grip, Topping>()

pub fn is_gripped(topping: Topping) -> Bool { @grips.any((_, held) => held == topping) }

pub fn is_pinned(topping: Topping) -> Bool { @pinned.has(topping) }

pub fn is_down(topping: Topping) -> Bool { is_gripped(topping) or is_pinned(topping) }

pub fn press(grip: Grip, topping: Topping) { @grips[grip] = topping }

pub fn note_key(code: Str, topping: Topping) { @keys_down[:keyboard(code)] = topping }

pub fn release(grip: Grip) {
  _ = @grips.swap_remove(grip)
  _ = @keys_down.swap_remove(grip)
}

pub fn release_keys() {
  @grips.retain((grip, _) => grip is :pointer(_))
  @keys_down = Map()
}

pub fn set_pinned(topping: Topping, is_on: Bool) {
  if is_on { @pinned.add(topping) } else { @pinned.swap_remove(topping) }
}

pub fn toggle_pin(topping: Topping) { set_pinned(topping, not is_pinned(topping)) }

pub fn put_away(topping: Topping) {
  set_pinned(topping, false)
  @grips.retain((_, held) => held != topping)
}

// A new batch has no pins, but its forks are down for whatever the player is still holding.
pub fn start_over(toppings: [Topping]) {
  @pinned = Set()
  for key, topping in @keys_down { press(key, topping) }

  @grips.retain((_, held) => toppings.has(held))
}

// A key that's let go in another window is never reported.
task release_on_leaving {
  loop {
    await Window.wait_for(["blur", "visibilitychange"])
    @grips = Map()
    @keys_down = Map()
  }
}
