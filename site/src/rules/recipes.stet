// Ready-made sets of pancakes, and the short form in which a link carries any set.
import ./cuts { Slices }
import ./pancakes

pub data Recipe { key name: Text, counts: List<Slices> }

pub const menu: List<Recipe> = [
  Recipe { name: "The puzzler", counts: [3, 4] },
  Recipe { name: "Hemiola", counts: [2, 3] },
  Recipe { name: "Major", counts: [4, 5, 6] },
  Recipe { name: "Minor", counts: [10, 12, 15] },
  Recipe { name: "Suspended", counts: [6, 8, 9] },
  Recipe { name: "Barbershop", counts: [4, 5, 6, 7] },
  Recipe { name: "Full stack", counts: [4, 6, 9, 10, 15] },
]

pub fn write(counts: [Slices], separator: Str = "-") -> Text {
  counts.map(count => "{count}").join(separator)
}

pub fn parse(text: Str) -> List<Slices>? {
  var counts = List<Slices>()
  for part in text.split('-') { counts.push(try Slices.of(try part.to_int())) }

  if 1 <= counts.size <= pancakes.most_pancakes { counts } else { none }
}
