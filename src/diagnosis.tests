import ./notation
import ./samples { baktuns_8_to_10, diagnosis_of }

expect diagnose(notation.parse_text("9.12.11.5.18 6 Etz'nab 11 Yax"), baktuns_8_to_10) is none

test "signs of two dates aren't said never to meet, even if no span could reconcile them" {
  found = diagnosis_of("?.?.?.?.? ? Ajaw ? ?, +1, ?.?.?.?.? ? Ajaw ? ?")
  expect found.conflicts.map(conflict => conflict.can_never_meet) == [false]
  expect found.widening is none
}
