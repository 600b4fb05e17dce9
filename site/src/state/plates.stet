// What's on the plates.
import router
import ../rules/cuts { Slices }
import ../rules/pancakes { Pancake, Topping }
import ../rules/recipes
import ./forks
import ./practice

pub var batch = pancakes.batch_of(recipes.parse(router.query("slices") else "") else [3, 4])
pub live counts: List<Slices> = @batch.map(it => it.slices)

// Taps are always matched to the cuts of a pancake that's on the spindle, as it's cut now.
tested claim every session in practice.sessions {
  find(session.topping)?.slices == session.attempt.slices
}

pub fn find(topping: Topping) -> Pancake? { @batch.first_where(it => it.topping == topping) }

pub fn replace_batch(new_counts: [Slices]) {
  for cake in @batch { practice.end(cake.topping) }

  @batch = pancakes.batch_of(new_counts)
  forks.fit_to_batch(@batch.map(it => it.topping))
}

pub fn add() { pancakes.add_one(edit @batch) }

pub fn remove(topping: Topping) {
  if @batch.size == 1 { return }
  @batch.retain(it => it.topping != topping)
  forks.put_away(topping)
  practice.end(topping)
}

pub fn recut(topping: Topping, more_slices: Int) {
  place = @batch.find_where(it => it.topping == topping) else return
  @batch[place].slices = Slices.of(@batch[place].slices + more_slices) else return

  // The marks on the plate were matched to cuts that are now gone.
  if practice.is_mine(topping) { practice.begin(@batch[place]) }
}

task keep_in_address {
  restart on @counts

  router.replace("?slices={recipes.write(@counts)}")
}
