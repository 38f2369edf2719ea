// A made-up line, for the tests of which buses qualify on either trip.
import ./city { Stop }
import ./line { Gaps, Line }

pub fn line_along(path: List<Stop>) -> Line {
  Line { number: "1", gaps: Gaps { weekday: 10, saturday: 30 }, path }
}
