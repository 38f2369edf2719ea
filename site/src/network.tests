import ./city { Stop, busy_stop }
import ./line { Day }

test "there are forty lines, in order, and each has its own number" {
  numbers = lines.map(line => line.number)
  expect numbers.size == 40 and Set.of(numbers).size == 40
  expect numbers == numbers.sorted()
}

test "every line stops at the square, partway along its path" {
  for line in lines {
    expect line.path[1..line.path.size - 1].has(busy_stop)
    expect not line.skipped.has(busy_stop)
  }
}

test "no line comes to a stop twice, except to close its circle" {
  for line in lines {
    expect Set.of(line.path).size == line.path.size - (if line.is_circular() { 1 } else { 0 })
  }
}

test "only an express skips stops, and those are partway along its path" {
  for line in lines {
    expect line.skipped.is_empty() == (line.service != :express)
    expect line.skipped.all(stop => line.path[1..line.path.size - 1].has(stop))
  }
}

test "every line runs on some day, and every stop has a line" {
  expect lines.all(line => Day.all.any(day => line.gap_on(day) is not none))
  expect Stop.all.all(stop => lines.any(line => line.path.has(stop)))
}
