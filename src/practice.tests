import ./calendar
import ./corrections { Correction }
import ./diagnosis
import ./restorations { Restorations }
import ./samples { listed }
import ./search { Matches }

fn answers(exercise: Exercise, span: Preset) -> List<Text> {
  matches = Restorations.new(exercise.text(), span.span()).lists[0]
  listed(matches).map(calendar.long_count)
}

test "the stela has one answer" { expect answers(exercises[0], :classic) == ["9.14.7.11.6"] }

test "the narrower span halves the lintel's answers" {
  expect answers(exercises[1], :classic).size == 12
  expect answers(exercises[1], :late_classic).size == 6
}

test "the altar has thirteen" {
  expect answers(exercises[2], :late_classic).join(" ")
    == "9.11.17.1.8 9.11.17.3.7 9.11.17.3.8 9.11.18.2.7 9.12.17.7.7 9.12.17.7.8 9.12.18.6.7 "
      + "9.12.19.8.8 9.13.17.11.7 9.13.17.11.8 9.13.17.13.7 9.13.17.13.8 9.13.19.12.8"
}

test "the drawing has one slip" {
  found = diagnosis.diagnose(exercises[3].text(), exercises[3].span.span())
  expect found?.corrections == [Correction { sign: :of_date(0, :month_day), values: [7] }]
}

test "the tablet is from before creation" {
  expect answers(exercises[4], exercises[4].span) == []
  expect answers(exercises[4], :both_eras) == ["12.17.4.9.3"]
}

test "the stair's dates settle each other, though none can be read alone" {
  (text, span) = (exercises[5].text(), exercises[5].span.span())
  expect Restorations.new(text, span).lists.map(matches => matches.only().map(calendar.long_count))
    == ["9.13.7.3.9", "9.14.9.9.13", "9.15.0.0.0"]
  expect text.dates.all(date => Matches.new(:alone(date), span).size > 1)
}

test "each story takes one row of a small screen" {
  expect exercises.all(exercise => exercise.story.char_count() <= 76)
}
