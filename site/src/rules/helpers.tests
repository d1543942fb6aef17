// Ways to move the pointer. Each gives its lead in centimeters, for a tick of the race.

// This finishes in 18.506 seconds with the whole tail.
pub fn smoothly(tick: Int) -> Int { min(60 + tick * 2 / 3, min(260 + tick / 8, 410)) }
