// Turns a change in how many units each line gives into moves, and those into what each
// installation gets.

// How many units each line gives one demand. Those under none are missing.
pub type Spread = Map<Int?, Int>

pub data Move { from: Int?, to: Int?, count: Int }

// No unit moves twice, and none leaves a line that another then joins.
pub fn between(before: Spread, after: Spread) -> List<Move> {
  require before.values().sum() == after.values().sum()

  var gains = excess(after, before), moves = List<Move>()
  for (from, loss) in excess(before, after) {
    var left = loss
    while left > 0 {
      (to, gain) = gains.pop() else panic("the gains add up to the losses")
      count = min(left, gain)
      moves.push(Move { from, to, count })
      left -= count
      if count < gain { gains.push((to, gain - count)) }
    }
  }

  moves
}

// Each line that has more in `spread` than in `other`, and how many more.
fn excess(spread: Spread, other: Spread) -> List<(Int?, Int)> {
  differences = spread.map((line_id, count) => (line_id, count - (other.get(line_id) else 0)))
  differences.filter(difference => difference.1 > 0)
}

// Where some of a holder's units end up. The holder is named by position.
pub data Piece { holder: Size, line_id: Int?, count: Int }

// Carries out `moves`, which are all from one line. `held` has each holder's units of that line,
// and each gives up all of them before the next gives any. Holders that give none are left out.
pub fn split(held: [Int], moves: [Move]) -> List<Piece> {
  var pieces = List<Piece>(), holder = 0, given = 0
  for move in moves {
    var left = move.count
    while left > 0 {
      count = min(left, held[holder] - given)
      pieces.push(Piece { holder, line_id: move.to, count })
      left -= count
      given += count
      if given == held[holder] {
        holder += 1
        given = 0
      }
    }
  }

  if given > 0 {
    pieces.push(Piece { holder, line_id: moves[0].from, count: held[holder] - given })
  }

  pieces
}

type LineId = Int where 0 <= it <= 2

test "the moves lead to the new spread, and are the fewest that do" (
  paths: List<(LineId?, LineId?)>,
) {
  var before = Spread(), after = Spread()
  for (from, to) in paths {
    before.increment(from)
    after.increment(to)
  }

  moves = between(before, after)
  places: List<Int?> = [none, 0, 1, 2]
  for place in places {
    left = moves.filter(move => move.from == place).sum(move => move.count)
    joined = moves.filter(move => move.to == place).sum(move => move.count)
    expect (before.get(place) else 0) - left + joined == (after.get(place) else 0)
    expect left == 0 or joined == 0
  }
}

type Few = Int where 1 <= it <= 4

test "splitting is the same as moving one unit at a time" (held: List<Few>, counts: List<Few>) {
  var units = List<(Int, Int?)>(), moves = List<Move>(), moved = 0
  for holder, count in held { units.grow_by(count, (holder, none)) }
  for to, count in counts {
    if moved + count > units.size { break }
    moves.push(Move { from: none, to, count })
    for edit unit in units[moved..moved + count] { unit.1 = to }
    moved += count
  }

  givers = units[..moved].map(unit => unit.0)
  pieces = split(held.map(count => Int(count)), moves)
  expect pieces.flat_map(it => List.filled(it.count, (Int(it.holder), it.line_id)))
    == units.filter(unit => givers.has(unit.0))
}
