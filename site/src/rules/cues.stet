// What there is to hear between one tick of a pair's race and the next.
import ./figures { inches_left }
import ./pair { Pair }

pub type Cue = footfall | inch_lost | bleat | finish

pub fn between(before: Pair, after: Pair) -> List<Cue> {
  Cue.all.filter(cue => match cue {
    :footfall => after.is_racing() and feet_down(after) > feet_down(before)
    :inch_lost => inches_left(after.rope) < inches_left(before.rope)
    :bleat => is_pleased(after) and not is_pleased(before)
    :finish => before.verdict == :running and after.verdict is :finished(_)
  })
}

fn feet_down(pair: Pair) -> Int { pair.feet.feet.count(foot => foot.is_down()) }

fn is_pleased(pair: Pair) -> Bool { pair.goat.is_staring() or not pair.rope.is_held() }
