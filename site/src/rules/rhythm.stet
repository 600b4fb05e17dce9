// The rhythm that several pancakes make together.
import ./cuts { Slices }
import ./ratios

// The fewest equal steps in a turn that put every cut on a step.
pub fn steps(counts: [Slices]) -> Int {
  var multiple = 1
  for count in counts { multiple = multiple / multiple.gcd(count) * count }

  multiple
}

// The steps on which anything clicks, counting from 0.
pub fn clicks(counts: [Slices]) -> List<Int> {
  total = steps(counts)
  ratios.distinct(counts.flat_map(count => List.filled_by(count, cut => cut * total / count)))
}

// A phrase with a syllable for each of `clicks`, or nothing if this rhythm has none.
pub fn chant(counts: [Slices]) -> List<Text> {
  phrase: List<Text> = match ratios.lowest_terms(counts) {
    [2, 3] => ["Hot", "cup", "of", "tea"]
    [3, 4] => ["Pass", "the", "gold-", "en", "but-", "ter"]
    else => return []
  }

  List.filled_by(clicks(counts).size, i => phrase[i % phrase.size])
}
