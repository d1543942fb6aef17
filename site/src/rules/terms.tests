import ./figures { inches_left }
import ./tape_helpers { record_on }
import ./units { centimeter, foot, inch }

test "each jockey starts with his own tail, and stands back to leave the usual slack" (
  tails: [Tail; 4],
) {
  for lane, pair in record_on(Terms { tails }, _ => 550).frames[0].pairs {
    expect pair.rope.tail == tails[lane] and pair.rope.pull == 0
    expect pair.goat.collar().along - pair.jockey.fist.along + tails[lane] + 6 * centimeter
      == 11 * foot
  }
}

test "a shorter rope runs the same race, and loses the same inches" {
  (tail, left) = each((36 * inch, 27), (12 * inch, 3))
  pair = record_on(Terms { tails: [tail; 4] }, _ => 240).latest().player()
  expect pair.verdict == :finished(24_879) and inches_left(pair.judged_rope) == left
}
