// What's on the plates.
import ../rules/cuts { Slices }
import ../rules/pancakes { Pancake, Topping }
import ./forks
import ./practice

pub var batch = pancakes.batch_of([3, 4])
pub live counts: List<Slices> = @batch.map(it => it.slices)

pub fn find(topping: Topping) -> Pancake? { @batch.first_where(it => it.topping == topping) }

pub fn add() { pancakes.add_one(edit @batch) }

pub fn remove(topping: Topping) {
  if @batch.size == 1 { return }
  @batch.retain(it => it.topping != topping)
  forks.put_away(topping)
  if practice.is_mine(topping) { practice.end() }
}

pub fn recut(topping: Topping, more_slices: Int) {
  place = @batch.find_where(it => it.topping == topping) else return
  @batch[place].slices = Slices.of(@batch[place].slices + more_slices) else return

  // The marks on the plate were matched to cuts that are now gone.
  if practice.is_mine(topping) { practice.begin(@batch[place]) }
}
