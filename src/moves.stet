// Turns a change in how many installations each line covers into moves of installations.

// How many of one demand's installations each line covers. Those under none are uncovered.
pub type Spread = Map<Int?, Int>

pub data Move { from: Int?, to: Int?, count: Int }

// No installation moves twice, and none leaves a line that another then joins.
pub fn between(before: Spread, after: Spread) -> List<Move> {
  require before.values().sum() == after.values().sum()

  var gains = excess(after, before), moves = List<Move>()
  for (from, loss) in excess(before, after) {
    var left = loss
    while left > 0 {
      (to, gain) = gains.pop() else panic("the gains add up to the losses")
      count = min(left, gain)
      moves.push(Move { from, to, count })
      left -= count
      if count < gain { gains.push((to, gain - count)) }
    }
  }

  moves
}

// Each line that has more in `spread` than in `other`, and how many more.
fn excess(spread: Spread, other: Spread) -> List<(Int?, Int)> {
  differences = spread.map((line_id, count) => (line_id, count - (other.get(line_id) else 0)))
  differences.filter(difference => difference.1 > 0)
}

type LineId = Int where 0 <= it <= 2

test "the moves lead to the new spread, and are the fewest that do" (
  paths: List<(LineId?, LineId?)>,
) {
  var before = Spread(), after = Spread()
  for (from, to) in paths {
    before.increment(from)
    after.increment(to)
  }

  moves = between(before, after)
  places: List<Int?> = [none, 0, 1, 2]
  for place in places {
    left = moves.filter(move => move.from == place).sum(move => move.count)
    joined = moves.filter(move => move.to == place).sum(move => move.count)
    expect (before.get(place) else 0) - left + joined == (after.get(place) else 0)
    expect left == 0 or joined == 0
  }
}
