import ./championship_helpers { placed }

fn printed(races: [[Int; 4]]) -> List<Text> {
  rows(placed(races)).map(row => {
    "{row.position} {row.goat} {row.opener} {row.wet} {row.final} = {row.total}, {row.next_rope}"
  })
}

const close_run = [[1, 2, 3, 4], [0, 1, 1, 3], [1, 3, 2, 0]]

test "the table has the points by race, the totals, and the rope for the next race" {
  expect printed(close_run[..2]) == [
    "1 Just Now 3 5 – = 8, 12 in",
    "2 No Behaviour 2 5 – = 7, 12 in",
    "3 Madam Speaker 5 0 – = 5, 12 in",
    "4 Ate the Evidence 1 2 – = 3, 12 in",
  ]
  expect printed(close_run) == [
    "1 Madam Speaker 5 0 5 = 10, –",
    "2 No Behaviour 2 5 3 = 10, –",
    "3 Just Now 3 5 2 = 10, –",
    "4 Ate the Evidence 1 2 0 = 3, –",
  ]
}

test "whoever wins the title is celebrated, and nobody is before the Final" {
  expect celebration(placed(close_run[..2])) is none
  expect celebration(placed(close_run))
    == "Madam Speaker and Kerwin Baptiste are Easter champions, on 10 points!"
  expect celebration(placed([[4, 3, 1, 2], [4, 3, 1, 2], [1, 3, 2, 4]]))
    == "No Behaviour and Dexter Sandy are Easter champions, on 13 points!"
  expect celebration(placed([[1, 2, 3, 4], [2, 1, 3, 4], [1, 1, 3, 4]]))
    == "Madam Speaker and Just Now are joint Easter champions, on 13 points!"
}

test "three who dead-heat for first in every race are all named as joint champions" {
  expect celebration(placed([[1, 1, 1, 4], [1, 1, 1, 4], [1, 1, 1, 4]]))
    == "Madam Speaker, Just Now and No Behaviour are joint Easter champions, on 15 points!"
}
