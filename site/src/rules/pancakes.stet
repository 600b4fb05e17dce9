// The pancakes that are on the spindle.
import ./cuts { Slices }

// A topping identifies a pancake, so its key and its color stay put when another is taken away.
pub table Topping | label: Str   | letter: Str | color: Literal {
  blueberry       | "Blueberry"  | "A"         | "#4a56c4"
  strawberry      | "Strawberry" | "S"         | "#d02f45"
  kiwi            | "Kiwi"       | "D"         | "#47801a"
  orange          | "Orange"     | "F"         | "#bf5a00"
  fig             | "Fig"        | "G"         | "#8e3a8c"
}

pub data Pancake { key topping: Topping, slices: Slices }

pub const most_pancakes = Topping.all.size

pub fn batch_of(counts: [Slices]) -> List<Pancake> {
  require counts.size <= most_pancakes

  List.filled_by(counts.size, i => Pancake { topping: Topping.all[i], slices: counts[i] })
}

// The new pancake gets the next count that isn't in use, so that it adds a rhythm of its own.
pub fn add_one(edit batch: List<Pancake>) {
  topping = Topping.all.first_where(free => batch.all(it => it.topping != free)) else return
  var slices: Slices = batch.map(it => it.slices).max() else 2
  while batch.any(it => it.slices == slices) { slices = slices % cuts.most_slices + 1 }

  batch.push(Pancake { topping, slices })
  batch.sort_by(it => Int(it.topping))
}
