// Which forks are down.
import ../rules/pancakes { Topping }

// Something that holds a fork. Several can hold the same one, which lifts when the last lets go.
pub type Grip = keyboard(code: Text) | pointer(id: Int)

// The pancake that a grip is for. It's still kept while it presses no fork, as when it has tapped
// or that pancake isn't there, since a new batch can give a key its fork.
data Hold { topping: Topping, is_pressing: Bool }

var holds = Map<Grip, Hold>()
var pinned = Set<Topping>()

pub fn is_gripped(topping: Topping) -> Bool {
  @holds.any((_, it) => it.is_pressing and it.topping == topping)
}

pub fn is_pinned(topping: Topping) -> Bool { @pinned.has(topping) }

pub fn is_down(topping: Topping) -> Bool { is_gripped(topping) or is_pinned(topping) }

pub fn hold(grip: Grip, topping: Topping, is_pressing: Bool) {
  // A grip that goes down twice, as when the browser loses a release, doesn't lift its own fork.
  if @holds.get(grip)?.is_pressing == true and not is_pressing { return }
  @holds[grip] = Hold { topping, is_pressing }
}

pub fn release(grip: Grip) { _ = @holds.swap_remove(grip) }

pub fn release_keys() { @holds.retain((grip, _) => grip is :pointer(_)) }

pub fn set_pinned(topping: Topping, is_on: Bool) {
  if is_on { @pinned.add(topping) } else { @pinned.swap_remove(topping) }
}

pub fn toggle_pin(topping: Topping) { set_pinned(topping, not is_pinned(topping)) }

pub fn put_away(topping: Topping) {
  set_pinned(topping, false)
  for _, edit it in @holds {
    if it.topping == topping { it.is_pressing = false }
  }
}

// A new batch has no pins. Its forks are down for every key that she's still holding, and for each
// pointer that was pressing one.
pub fn fit_to_batch(toppings: [Topping]) {
  @pinned = Set()
  for grip, edit it in @holds {
    it.is_pressing = toppings.has(it.topping) and (it.is_pressing or grip is :keyboard(_))
  }
}

// A key that's let go in another window is never reported.
task release_on_leaving {
  loop {
    await Window.wait_for(["blur", "visibilitychange"])
    @holds = Map()
  }
}
