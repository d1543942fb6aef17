import ./tape_helpers { smoothly }
import ./units { full, inch, meter, meter_per_second }

// Runs a pair for some ticks, with the lure as many centimeters ahead as `lead` gives for each.
fn run(ticks: Int, lead: fn(Int) -> Int) -> Pair {
  var pair = Pair(0)
  for tick in 0..ticks {
    pair = pair.next(Lure { lead: lead(tick) * centimeter }, tick, none)
  }

  pair
}

test "drawn ahead smoothly, he opens his stride and goes far faster than he could alone" {
  pair = run(15 * second, smoothly)
  expect pair.rope.tail == 36 * inch and pair.jockey.stride == full
  expect pair.jockey.speed > 13 * meter_per_second
}

test "a snatch costs rope and closes his stride" {
  calm = run(750, smoothly)
  snatched = run(750, tick => smoothly(tick) + (if tick > 700 { 150 } else { 0 }))
  expect snatched.rope.is_sliding() and snatched.rope.tail < 30 * inch
  expect snatched.jockey.stride < calm.jockey.stride
}

test "with nothing to chase she stops and looks at the camera, until there is again" {
  idle = run(6 * second, tick => if tick < 3 * second { 150 } else { -200 })
  expect idle.goat.is_staring() and idle.goat.speed == 0 and idle.jockey.speed == 0
  expect run(2 * second, tick => if tick < second { 0 } else { 100 }).goat.stare == 0
}

test "a pointer that's just left on the starting mark is a dawdle too" {
  expect run(10 * second, _ => 70).goat.is_staring()
}

// None of these leads would get her home in the stewards' 45 seconds.
type TooSlow = Int where -100 <= it <= 128

test "six seconds at any hopeless pace turn her head, until she's led on" (leads: [TooSlow; 6]) {
  expect run(6 * second, tick => leads[tick / second]).goat.is_staring()
  expect run(7 * second, tick => if tick < 6 * second {
    leads[tick / second]
  } else {
    150
  }).goat.stare == 0
}

test "she veers after a lure that's raised, and he follows her" {
  var pair = Pair(0)
  for tick in 0..4 * second {
    pair = pair.next(Lure { lead: meter, height: 9 * meter }, tick, none)
  }

  expect (pair.goat.nose.across - 180 * centimeter).abs() < centimeter
  expect (pair.jockey.fist.across - 180 * centimeter).abs() < centimeter
}

test "a finish is timed within the tick in which her nose crosses" {
  expect run(1850, smoothly).verdict == :running
  expect run(1851, smoothly).verdict == :finished(18_506)
}

test "a goat who has lost her jockey crosses the line without a finish, and pulls up" {
  pair = run(20 * second, _ => 550)
  expect pair.verdict == :alone and pair.goat.speed == 0 and pair.jockey.speed == 0
}

// For how many ticks of the next two seconds he has a foot down, and she has a hoof down.
fn ticks_on_the_grass(take pair: Pair, lead: Int) -> (Int, Int) {
  var his = 0, hers = 0
  for tick in 0..2 * second {
    pair = pair.next(Lure { lead: lead * centimeter }, tick, none)
    if pair.feet.feet.any(foot => foot.is_down()) { his += 1 }
    if pair.hooves.feet.any(hoof => hoof.is_down()) { hers += 1 }
  }

  (his, hers)
}

test "goat and jockey always touch the grass at a walk, and at full stride he barely does" {
  expect ticks_on_the_grass(run(second, _ => 20), 20) == (200, 200)
  (his, hers) = ticks_on_the_grass(run(14 * second, smoothly), 410)
  expect 20 <= his <= 32 and 70 <= hers <= 90
}

test "whenever a pair stop, every foot comes down and stays there" (ticks: u8) {
  stopped = run(8 * second, tick => if tick < ticks { 150 } else { 0 })
  expect (stopped.feet.feet + stopped.hooves.feet).all(foot => foot.is_down())
  later = stopped.next(Lure {}, 8 * second, none)
  expect later.hooves.feet.map(hoof => hoof.spot) == stopped.hooves.feet.map(hoof => hoof.spot)
}
