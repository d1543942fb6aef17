// Championships for tests, made from their results without running a race.
import json
import ./championship { Championship }
import ./units { inch }

pub const in_order = [1, 2, 3, 4]

// Each race gives the four lanes' places, with 0 for a lost rope. Everyone else keeps `inches`.
pub fn stored(
  races: [[Int; 4]],
  inches: Int = 12,
  seed: Int = 7,
  wet_patch: Int = 150,
  final_patch: Int = 150,
) -> Text {
  results =
    races.map(places => "[{places.map(place => stored_ending(place, inches)).join(",")}]").join(",")
  "\{\"seed\":{seed},\"wet_patch\":{wet_patch},\"final_patch\":{final_patch},\"results\":[{results}]}"
}

fn stored_ending(place: Int, inches: Int) -> Text {
  if place == 0 { `{"tail":0}` } else { "\{\"time\":{19_000 + place},\"tail\":{inches * inch}}" }
}

// All that the browser keeps, given a championship that's `stored`.
pub fn stored_season(progress: Str, titles: Int? = none) -> Text {
  count = titles else return "\{\"championship\":{progress}}"
  "\{\"titles\":{count},\"championship\":{progress}}"
}

pub fn placed(races: [[Int; 4]]) -> Championship {
  json.try_decode<Championship>(stored(races)) else panic("it's within the rules")
}
