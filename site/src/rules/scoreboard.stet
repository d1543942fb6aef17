// The championship's table, in words and figures.
import fields
import ./championship { Championship }
import ./course { Lane }
import ./figures { in_inches }
import ./points { earned, is_champion, order, position, total }
import ./roster
import ./terms { Round }

pub data Row {
  lane: Lane,
  position: Text,
  goat: Text,
  opener: Text,
  wet: Text,
  final: Text,
  total: Int,
  next_rope: Text,
}

pub Row is fields.Fields

pub fn rows(championship: Championship) -> List<Row> {
  order(championship).map(lane => row(championship, lane))
}

fn row(championship: Championship, lane: Lane) -> Row {
  Row {
    lane,
    position: "{position(championship, lane)}",
    goat: roster.in_lane(lane).goat,
    opener: points_in(championship, :opener, lane),
    wet: points_in(championship, :wet, lane),
    final: points_in(championship, :final, lane),
    total: total(championship, lane),
    next_rope: championship.next_terms().map(terms => "{in_inches(terms.tails[lane])} in") else "–",
  }
}

fn points_in(championship: Championship, round: Round, lane: Lane) -> Text {
  championship.results.get(Int(round)).map(endings => "{earned(endings, lane)}") else "–"
}

// Nobody is celebrated until the Final has counted.
pub fn celebration(championship: Championship) -> Text? {
  winners = order(championship).filter(lane => is_champion(championship, lane))
  last = roster.in_lane(try winners.last())
  score = total(championship, winners[0]).with_noun("point", "points")
  if winners.size == 1 {
    return "{last.goat} and {last.jockey} are Easter champions, on {score}!"
  }

  others = winners[..winners.size - 1].map(lane => roster.in_lane(lane).goat).join(", ")
  "{others} and {last.goat} are joint Easter champions, on {score}!"
}
