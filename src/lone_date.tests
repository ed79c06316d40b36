import ./notation

test "signs that only miss the span aren't called impossible" {
  expect can_never_meet(notation.parse_date("?.?.?.?.? ? Ajaw 9 ?"))
  expect not can_never_meet(notation.parse_date("?.?.?.?.? 3 Kawak 7 Kumk'u"))
  expect not can_never_meet(notation.parse_date("19.?.?.?.? ? ? ? ?"))
}
