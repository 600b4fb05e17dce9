// Slice counts in lowest terms, which is all that an interval's name may depend on.
import ./cuts { Slices }

// Only this file can build a Ratio, so whatever names one is given lowest terms.
pub type Ratio { pub readonly low: Slices, pub readonly high: Slices }
  claim @low <= @high
  claim every factor in 2..=cuts.most_slices { @low % factor != 0 or @high % factor != 0 }

pub fn Ratio.new(a: Slices, b: Slices) -> Ratio {
  // It's the same proportion as the counts have.
  claim result.low * max(a, b) == result.high * min(a, b)

  common = a.gcd(b)
  Ratio { low: min(a, b) / common, high: max(a, b) / common }
}

// The different counts, from least to most, with their common factor taken out.
pub fn lowest_terms(counts: [Slices]) -> List<Int> {
  var common = 0
  for count in counts { common = common.gcd(count) }

  distinct(counts.map(count => count / common))
}

// Each number once, from least to most.
pub fn distinct(numbers: [Int]) -> List<Int> {
  var found = List<Int>()
  for number in numbers.sorted() {
    if found.last() != number { found.push(number) }
  }

  found
}
