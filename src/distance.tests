import ./notation

fn restored(line: Str, from: Day, to: Day) -> Text {
  notation.write_distance(notation.parse_distance(line).restored(from, to))
}

test "a restored Distance Number has the days between, in the places that were written" {
  expect restored("+12.?.8", 100, 4608) == "+12.9.8" and restored("+/-?.?.?", 188, 0) == "-0.9.8"
  expect restored("+?.?.?.?.?", -1, 2_879_998) == "+19.19.19.17.19"
}

test "a distance of 0 is restored as forward, unless it was read as back" {
  expect restored("+/-?", 5, 5) == "+0" and restored("-?", 5, 5) == "-0"
}
