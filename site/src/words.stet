// How figures are written, wherever they appear.

// `tenths` is in tenths of a minute, and isn't negative.
pub fn decimal(tenths: Int) -> Text { "{tenths / 10}.{tenths % 10}" }

pub fn distance(meters: Int) -> Text { "{meters.with_commas()} m" }

// This is rounded to the nearest whole number.
pub fn percent(part: Int, whole: Int) -> Int { (200 * part + whole) / (2 * whole) }

expect [0, 5, 226].map(decimal) == ["0.0", "0.5", "22.6"]
expect distance(1000) == "1,000 m"
