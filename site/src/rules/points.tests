import ./championship_helpers { placed }

// Each lane's position and total, in the table's order. A champion has a star.
fn summary(races: [[Int; 4]]) -> Text {
  championship = placed(races)
  order(championship)
    .map(lane => {
      star = if is_champion(championship, lane) { "*" } else { "" }
      "{position(championship, lane)}{star} lane {lane}: {total(championship, lane)}"
    })
    .join(", ")
}

test "a dead heat earns both pairs its points, and the Final settles three who are level" {
  races = [[1, 2, 3, 4], [0, 1, 1, 3], [1, 3, 2, 0]]
  expect summary(races[..2]) == "1 lane 1: 8, 2 lane 2: 7, 3 lane 0: 5, 4 lane 3: 3"
  expect summary(races) == "1* lane 0: 10, 2 lane 2: 10, 3 lane 1: 10, 4 lane 3: 3"
}

test "level totals share a position until the Final, and share the title if it's a dead heat" {
  races = [[1, 2, 3, 4], [2, 1, 3, 4], [1, 1, 3, 4]]
  expect summary(races[..2]) == "1 lane 0: 8, 1 lane 1: 8, 3 lane 2: 4, 4 lane 3: 2"
  expect summary(races) == "1* lane 0: 13, 1* lane 1: 13, 3 lane 2: 6, 4 lane 3: 3"
}

test "in the Final a finish beats none, and two who don't finish stay level" {
  expect summary([[1, 2, 3, 4], [1, 2, 3, 4], [0, 0, 0, 0]]).starts_with("1* lane 0: 10, 2 lane 1")
  expect summary([[1, 2, 3, 4], [2, 3, 1, 4], [0, 2, 0, 1]])
    == "1* lane 1: 8, 2 lane 0: 8, 3 lane 3: 7, 4 lane 2: 7"
  expect summary([[1, 2, 3, 4], [2, 1, 3, 4], [0, 0, 1, 2]])
    == "1* lane 2: 9, 2 lane 0: 8, 2 lane 1: 8, 4 lane 3: 5"
}

type Finish = Int where 0 <= it <= 4

test "the table agrees with one that's worked out by sorting" (races: [[Finish; 4]; 3]) {
  counted = races[..each(0..=3)].map(race => [Int(race[0]), race[1], race[2], race[3]])
  var totals = [0; 4], last_places = [9; 4]
  for number, race in counted {
    arrivals = race.filter(finish => finish > 0).sorted()
    for lane, finish in race {
      place = arrivals.find(finish) else continue
      totals[lane] += [5, 3, 2, 1][place]
      if number == 2 { last_places[lane] = place }
    }
  }

  keys = List.filled_by(4, lane => (-totals[lane], last_places[lane]))
  for lane in 0..4 {
    expect total(placed(counted), lane) == totals[lane]
    expect keys.sorted().find(keys[lane]) == position(placed(counted), lane) - 1
  }
}
