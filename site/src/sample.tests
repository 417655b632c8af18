import ./rules/entry { Stage }
import ./rules/sheet
import ./rules/untangle { untangle }

test "every stage has something to show" {
  verdicts = untangle(sheet.read(text), description).verdicts

  // The months settle 8 of London's, the years all 10 of Osaka's and 2 others, the weekdays 9 of
  // Chicago's, and the hint 7 of Berlin's.
  expect Stage.all.map(stage => verdicts.count(it => it.settled_at() == stage))
    == [5, 8, 12, 9, 7, 0]
}
