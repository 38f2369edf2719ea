// How figures are written, wherever they appear.

// `tenths` is in tenths of a minute, and isn't negative.
pub fn decimal(tenths: Int) -> Text { "{tenths / 10}.{tenths % 10}" }

// `hundredths` is in hundredths of a minute, and isn't negative. A last digit of 0 is left out.
pub fn fine_decimal(hundredths: Int) -> Text {
  tenths = decimal(hundredths / 10)
  if hundredths % 10 == 0 { tenths } else { "{tenths}{hundredths % 10}" }
}

pub fn distance(meters: Int) -> Text { "{meters.with_commas()} m" }

expect [0, 5, 226].map(decimal) == ["0.0", "0.5", "22.6"]
expect [500, 503, 2260].map(fine_decimal) == ["5.0", "5.03", "22.6"]
expect distance(1000) == "1,000 m"
