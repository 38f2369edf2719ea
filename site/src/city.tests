import unicode

fn without_accents(label: Str) -> List<u8> { unicode.nfd(label).bytes.filter(byte => byte < 128) }

test "stops sort as their labels do, with the accents left off" {
  expect Stop.all.sorted_by(stop => stop.sort_key())
    == Stop.all.sorted_by(stop => without_accents(stop.label))
}
