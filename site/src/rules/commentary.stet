// The live commentary, which is also how a new player learns what to do.
import ./course { Lane }
import ./figures { inches_left, yards_to_go, yards_to_patch }
import ./jockey { solo_speed }
import ./race { Race, player_lane }
import ./rope { grip }
import ./roster
import ./standings
import ./tactics { run_home }
import ./terms { Round }
import ./units { full, second, yard }

pub type Topic =
  | off
  | building
  | more_to_give
  | flying
  | floating
  | level(Lane)
  | closing
  | gambling(Lane)
  | soft_ahead
  | rival_loose(Lane)
  | soft_ground
  | staring
  | sliding
  | last_inches
  | dropped
  | alone
  | out_of_time
  | won
  | won_round(Round)
  | placed

// `told` has each line that has been up for long enough to catch.
pub data Commentary { topic: Topic = :off, since: Int = 0, told: List<Topic> = [] }

pub fn Commentary.watch(edit self, race: Race) {
  on_air = race.tick - @since
  if on_air >= second and not @told.has(@topic) { @told.push(@topic) }
  topic = @news_in(race)
  cuts_in = topic.urgency() == utmost or topic.urgency() > @topic.urgency()
  if topic != @topic and (cuts_in or on_air >= @topic.reading_time()) {
    @topic = topic
    @since = race.tick
  }
}

// A rival's lost rope waits only until any more urgent news of the player has been told.
fn Commentary.news_in(self, race: Race) -> Topic {
  topic = topic_of(race, @told)
  loss = Topic.rival_loose(newly_loose(race, @told) else return topic)
  if topic.urgency() > loss.urgency() and not @told.has(topic) { topic } else { loss }
}

const utmost = 5

fn Topic.urgency(self) -> Int {
  match self {
    :off | :building | :more_to_give | :flying | :floating | :level(_) | :closing => 0
    :gambling(_) => 1
    :soft_ahead => 2
    :rival_loose(_) => 3
    :soft_ground => 4
    :staring | :sliding | :last_inches | :dropped | :alone | :out_of_time => utmost
    :won | :won_round(_) | :placed => utmost
  }
}

// A line stays up at least this long, unless there's more urgent news. "Ease back" goes sooner,
// since it's bad advice once the need has passed.
fn Topic.reading_time(self) -> Int {
  if self is :sliding | :soft_ground { second } else { 2 * second }
}

fn topic_of(race: Race, told: [Topic]) -> Topic {
  pair = race.player()
  if standings.place(race, player_lane) is some(place) {
    if place > 1 { return :placed }
    return if race.terms.round is some(round) { :won_round(round) } else { :won }
  }

  if pair.verdict == :alone { return :alone }
  if not pair.rope.is_held() { return :dropped }
  if race.is_out_of_time() { return :out_of_time }
  if pair.rope.is_sliding() {
    return if inches_left(pair.rope) <= 6 { :last_inches } else { :sliding }
  }

  if pair.goat.is_staring() { return :staring }
  if is_crossing_the_patch(race) { return :soft_ground }
  if yards_to_patch(race) is not none { return :soft_ahead }
  if not told.any(topic => topic is :gambling(_)) and boldest_gambler(race) is some(lane) {
    return :gambling(lane)
  }

  if race.tick < 3 * second { return :off }
  if yards_to_go(pair) <= 40 { return :closing }
  if pair.rope.pull < grip * 2 / 5 { return :more_to_give }
  if race.tick > 6 * second and rival_alongside(race) is some(lane) { return :level(lane) }
  if pair.jockey.speed <= solo_speed { return :building }
  if pair.jockey.stride > full * 7 / 10 { :floating } else { :flying }
}

// This is from when her nose reaches it until his fist leaves it.
fn is_crossing_the_patch(race: Race) -> Bool {
  patch = race.terms.patch else return false
  race.player().goat.nose.along >= patch.start() and race.player().jockey.fist.along < patch.end()
}

fn newly_loose(race: Race, told: [Topic]) -> Lane? {
  race.pairs[1..].first_where(rival => {
    not rival.judged_rope.is_held() and not told.has(:rival_loose(rival.lane))
  })?.lane
}

fn boldest_gambler(race: Race) -> Lane? {
  if race.terms.round != :final { return none }
  race.pairs[1..]
    .filter(
      rival => rival.is_racing() and rival.goat.nose.along >= run_home and rival.rope.is_sliding()
    )
    .min_by(rival => rival.rope.tail)?.lane
}

fn rival_alongside(race: Race) -> Lane? {
  along = race.player().goat.nose.along
  race.pairs.first_where(rival => {
    rival.lane != player_lane and rival.is_racing() and (rival.goat.nose.along - along).abs() < yard
  })?.lane
}

pub fn Topic.line(self) -> Text {
  (goat, jockey) = (roster.in_lane(player_lane).goat, roster.in_lane(player_lane).surname)
  match self {
    :off => "And they’re off! Draw her to the right, smoothly now."
    :building => "{jockey} is up into his running. Keep that ring gold and out of the red."
    :more_to_give => "Hardly any strain on that rope. Draw her further ahead, he has more to give!"
    :flying => "That is faster than {jockey} has ever run alone! A little more as the stride opens."
    :floating => "Look at that stride! The man is barely touching Tobago!"
    :level(lane) => "{roster.in_lane(lane).surname} and {roster.in_lane(lane).goat} are level with them! Beard to beard!"
    :closing => "Inside the last forty yards, and all of Buccoo is on its feet!"
    :gambling(lane) => "{roster.in_lane(lane).surname} is letting his rope run! He’s gambling it all on {roster.in_lane(lane).goat}!"
    :soft_ahead => "Soft ground coming! Ease back as she reaches it, or it will cost him rope."
    :rival_loose(lane) => "{roster.in_lane(lane).surname} has lost his rope! {roster.in_lane(lane).goat} is pulling up, perfectly well."
    :soft_ground => "Into the wet! Ease back, and stay easy until {jockey} is through it."
    :staring => "{goat} has found the camera. Give her something to chase."
    :sliding => "The rope is running through his fist! Ease back, ease back!"
    :last_inches => "He’s down to the red binding! What a grip this man has!"
    :dropped =>
      "It’s gone! No hand alive could have held that. She’s perfectly well, and delighted."
    :alone => "She’s over the line, but without {jockey} it doesn’t count. Nobody tell her."
    :out_of_time =>
      "The stewards have called time. {jockey} had plenty left, but she had other plans."
    :won => "{jockey} and {goat} are champions of Tobago! Somebody guard the bouquet."
    :won_round(round) => "{round.title} goes to {jockey} and {goat}! Five points, and a mango."
    :placed => "Home with the rope in his hand. A fine run by {jockey}, and a mango for her."
  }
}
