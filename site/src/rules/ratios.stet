// Slice counts in lowest terms, which is all that an interval's name may depend on.
import ./cuts { Slices }

// Only this file can build a Ratio, so whatever names one is given lowest terms.
pub type Ratio { pub readonly low: Slices, pub readonly high: Slices }
  claim @low <= @high
  claim every factor in 2..=cuts.most_slices { @low % factor != 0 or @high % factor != 0 }

pub fn Ratio.new(a: Slices, b: Slices) -> Ratio {
  // It's the same proportion as the counts have.
  claim result.low * max(a, b) == result.high * min(a, b)

  common = a.gcd(b)
  Ratio { low: min(a, b) / common, high: max(a, b) / common }
}

// The different counts, from least to most, with their common factor taken out.
pub fn lowest_terms(counts: [Slices]) -> List<Int> {
  claim every i in 1..result.size { result[i - 1] < result[i] }
  claim every count in counts { result.has(count / common_factor(counts)) }
  claim every term in result {
    any count in counts { term == count / common_factor(counts) }
  }

  common = common_factor(counts)
  distinct(counts.map(count => count / common))
}

fn common_factor(counts: [Slices]) -> Int {
  claim every count in counts { result > 0 and count % result == 0 }

  // It's the greatest, since it includes every other.
  claim every factor: Slices {
    if every count in counts { count % factor == 0 } { result % factor == 0 }
  }

  var common = 0
  for count in counts { common = common.gcd(count) }

  common
}

// Each number once, from least to most.
pub fn distinct(numbers: [Int]) -> List<Int> {
  claim every i in 1..result.size { result[i - 1] < result[i] }
  claim every number: Int { result.has(number) == numbers.has(number) }

  var found = List<Int>()
  in_order = numbers.sorted()
  for at, number in in_order {
    invariant every i in 0..at { found.has(in_order[i]) }

    if found.last() != number { found.push(number) }
  }

  found
}
