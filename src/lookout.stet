// Follows the measure of a `when` cue while it waits. Measures move in steps, so one may pass over
// a narrow range without ever being in it.
import ./condition { Condition }

pub type Lookout {
  pub readonly condition: Condition,
  latest: Int,
  least: Int,
  most: Int,
  // For proofs: each value that it has been shown.
  pub readonly seen: ProofOnly<List<Int>>,
}
  claim @seen.last() == @latest
  claim @seen.has(@least) and @seen.has(@most)
  claim every value in @seen { @least <= value <= @most }

// `value` is the measure as the cue is given.
pub fn Lookout.new(condition: Condition, value: Int) -> Lookout {
  claim result.condition == condition and result.seen == [value]

  Lookout { condition, latest: value, least: value, most: value, seen: proof_only([value]) }
}

pub fn Lookout.see(edit self, value: Int) {
  claim @condition == old @condition and @seen == old @seen + [value]

  @latest = value
  @least = min(@least, value)
  @most = max(@most, value)
  @seen = proof_only(@seen + [value])
}

pub fn Lookout.is_due(self) -> Bool {
  spec low = @condition.low
  spec high = @condition.high

  // An `=` is due just when its measure has been within its range, or on both sides of it.
  claim if @condition.is_equality() and low <= high {
    result
      == (@seen.any(value => low <= value <= high)
        or (@seen.any(value => value < low) and @seen.any(value => value > high)))
  }

  // Any other comparison is due just while it holds.
  claim if not @condition.is_equality() { result == (low <= @seen[@seen.size - 1] <= high) }

  if @condition.is_equality() { return @least <= @condition.high and @most >= @condition.low }
  @condition.low <= @latest <= @condition.high
}
