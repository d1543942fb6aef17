import ./pair { Verdict }
import ./tape_helpers { ending, in_small_steps, record_easing, record_on }
import ./terms { Terms }
import ./units { inch }

fn without_easing(inches: Int, first_yard: FirstYard) -> (Verdict, Int) {
  terms = Terms { tails: [inches * inch; 4], patch: Patch { first_yard } }
  ending(record_on(terms, race => in_small_steps(race.tick)))
}

expect without_easing(36, 150) == (:finished(19_401), 20)
expect without_easing(20, 120) is (:running | :alone, 0)

test "easing back for the patch costs time, and saves the rope" {
  expect ending(record_easing(Terms { patch: Patch { first_yard: 150 } }))
    == (:finished(19_642), 35)
}
