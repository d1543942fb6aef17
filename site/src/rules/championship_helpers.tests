// Championships for tests, made from their results without running a race.
import json
import ./championship { Championship }

// Each race gives the four lanes' places, with 0 for a lost rope. Everyone else keeps 12 inches.
pub fn stored(races: [[Int; 4]], wet_patch: Int = 150, final_patch: Int = 150) -> Text {
  results = races.map(places => "[{places.map(run).join(",")}]").join(",")
  "\{\"seed\":7,\"wet_patch\":{wet_patch},\"final_patch\":{final_patch},\"results\":[{results}]}"
}

fn run(place: Int) -> Text {
  if place == 0 { `{"tail":0}` } else { "\{\"time\":{19_000 + place},\"tail\":304800}" }
}

pub fn placed(races: [[Int; 4]]) -> Championship {
  json.try_decode<Championship>(stored(races)) else panic("it's within the rules")
}
