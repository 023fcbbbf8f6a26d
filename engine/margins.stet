// When the best mode's plan is good enough.

// How far over its floor a plan's cost may be, as a percentage.
pub type Margin = Int where it >= 0

pub fn is_good_enough(cost: Int, floor: Int, margin: Margin) -> Bool {
  claim never panics
  claim result == (100 * cost <= (100 + margin) * floor)

  100 * i128(cost) <= (100 + i128(margin)) * i128(floor)
}
