// The live commentary, which is also how a new player learns what to do.
import ./course { Lane }
import ./figures { inches_left, yards_to_go }
import ./jockey { solo_speed }
import ./race { Race, player_lane }
import ./rope { grip }
import ./roster
import ./standings
import ./terms { Round }
import ./units { full, second, yard }

pub type Topic =
  | off
  | building
  | more_to_give
  | flying
  | floating
  | level(Lane)
  | closing
  | staring
  | sliding
  | last_inches
  | dropped
  | alone
  | out_of_time
  | won
  | won_round(Round)
  | placed

pub data Commentary { topic: Topic = :off, since: Int = 0 }

pub fn Commentary.watch(edit self, race: Race) {
  topic = topic_of(race)
  is_urgent =
    topic is :staring | :sliding | :last_inches | :dropped | :alone | :out_of_time | :won | :won_round(_) | :placed
  if topic != @topic and (is_urgent or race.tick - @since >= @topic.reading_time()) {
    @topic = topic
    @since = race.tick
  }
}

// A line stays up at least this long, unless there's urgent news. "Ease back" goes sooner, since
// it's bad advice once the rope has stopped.
fn Topic.reading_time(self) -> Int {
  if self == :sliding { second } else { 2 * second }
}

fn topic_of(race: Race) -> Topic {
  pair = race.player()
  if standings.place(race, player_lane) is some(place) {
    if place > 1 { return :placed }
    return if race.terms.round is some(round) { :won_round(round) } else { :won }
  }

  if pair.verdict == :alone { return :alone }
  if not pair.rope.is_held() { return :dropped }
  if race.is_out_of_time() { return :out_of_time }
  if pair.rope.is_sliding() {
    return if inches_left(pair.rope) <= 6 { :last_inches } else { :sliding }
  }

  if pair.goat.is_staring() { return :staring }
  if race.tick < 3 * second { return :off }
  if yards_to_go(pair) <= 40 { return :closing }
  if pair.rope.pull < grip * 2 / 5 { return :more_to_give }
  if race.tick > 6 * second and rival_alongside(race) is some(lane) { return :level(lane) }
  if pair.jockey.speed <= solo_speed { return :building }
  if pair.jockey.stride > full * 7 / 10 { :floating } else { :flying }
}

fn rival_alongside(race: Race) -> Lane? {
  along = race.player().goat.nose.along
  race.pairs.first_where(rival => {
    rival.lane != player_lane and rival.is_racing() and (rival.goat.nose.along - along).abs() < yard
  })?.lane
}

pub fn Topic.line(self) -> Text {
  (goat, jockey) = (roster.in_lane(player_lane).goat, roster.in_lane(player_lane).surname)
  match self {
    :off => "And they’re off! Draw her to the right, smoothly now."
    :building => "{jockey} is up into his running. Keep that ring gold and out of the red."
    :more_to_give => "Hardly any strain on that rope. Draw her further ahead, he has more to give!"
    :flying => "That is faster than {jockey} has ever run alone! A little more as the stride opens."
    :floating => "Look at that stride! The man is barely touching Tobago!"
    :level(lane) => "{roster.in_lane(lane).surname} and {roster.in_lane(lane).goat} are level with them! Beard to beard!"
    :closing => "Inside the last forty yards, and all of Buccoo is on its feet!"
    :staring => "{goat} has found the camera. Give her something to chase."
    :sliding => "The rope is running through his fist! Ease back, ease back!"
    :last_inches => "He’s down to the red binding! What a grip this man has!"
    :dropped =>
      "It’s gone! No hand alive could have held that. She’s perfectly well, and delighted."
    :alone => "She’s over the line, but without {jockey} it doesn’t count. Nobody tell her."
    :out_of_time =>
      "The stewards have called time. {jockey} had plenty left, but she had other plans."
    :won => "{jockey} and {goat} are champions of Tobago! Somebody guard the bouquet."
    :won_round(round) => "{round.title} goes to {jockey} and {goat}! Five points, and a mango."
    :placed => "Home with the rope in his hand. A fine run by {jockey}, and a mango for her."
  }
}
