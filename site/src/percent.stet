// A part of a whole, as a length or a position for the styles.

pub fn nearest_percent(part: Int, whole: Int) -> Int { (200 * part + whole) / (2 * whole) }

pub fn percent_rounded_down(part: Int, whole: Int, decimals: Int) -> F64 {
  steps = 10.pow(decimals)
  F64(100 * steps * part / whole) / F64(steps)
}

expect [1, 2].map(part => nearest_percent(part, 3)) == [33, 67]
expect [1, 2].map(decimals => percent_rounded_down(2, 3, decimals)) == [66.6, 66.66]
