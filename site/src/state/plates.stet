// What's on the plates.
import ../rules/cuts { Slices }
import ../rules/pancakes { Pancake, Topping }
import ./forks

pub var batch = pancakes.batch_of([3, 4])
pub live counts: List<Slices> = @batch.map(it => it.slices)

pub fn find(topping: Topping) -> Pancake? { @batch.first_where(it => it.topping == topping) }

pub fn add() { pancakes.add_one(edit @batch) }

pub fn remove(topping: Topping) {
  if @batch.size == 1 { return }
  @batch.retain(it => it.topping != topping)
  forks.put_away(topping)
}

pub fn recut(topping: Topping, more_slices: Int) {
  for edit pancake in @batch {
    if pancake.topping != topping { continue }
    pancake.slices = Slices.of(pancake.slices + more_slices) else return
  }
}
