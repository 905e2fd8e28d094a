// Turns a change in how many units each line gives into shifts, and those into what each
// installation gets.

// How many units each line gives one demand. Those under none are missing.
pub type Spread = Map<Int?, Int>

// Units that go from one line to another. As in a spread, none means that they're missing.
pub data Shift { from: Int?, to: Int?, count: Int }

// No unit shifts twice, and none leaves a line that another then joins.
pub fn between(before: Spread, after: Spread) -> List<Shift> {
  require before.values().sum() == after.values().sum()

  var gains = excess(after, before), shifts = List<Shift>()
  for (from, loss) in excess(before, after) {
    var left = loss
    while left > 0 {
      (to, gain) = gains.pop() else panic("the gains add up to the losses")
      count = min(left, gain)
      shifts.push(Shift { from, to, count })
      left -= count
      if count < gain { gains.push((to, gain - count)) }
    }
  }

  shifts
}

// Each line that has more in `spread` than in `other`, and how many more.
fn excess(spread: Spread, other: Spread) -> List<(Int?, Int)> {
  differences = spread.map((line_id, count) => (line_id, count - (other.get(line_id) else 0)))
  differences.filter(difference => difference.1 > 0)
}

// Where some of a holder's units end up. The holder is named by position.
pub data Piece { holder: Size, line_id: Int?, count: Int }

// Carries out `shifts`, which are all from one line. `held` has each holder's units of that line,
// and each gives up all of them before the next gives any. Holders that give none are left out.
pub fn split(held: [Int], shifts: [Shift]) -> List<Piece> {
  var pieces = List<Piece>(), holder = 0, given = 0
  for shift in shifts {
    var left = shift.count
    while left > 0 {
      count = min(left, held[holder] - given)
      pieces.push(Piece { holder, line_id: shift.to, count })
      left -= count
      given += count
      if given == held[holder] {
        holder += 1
        given = 0
      }
    }
  }

  if given > 0 {
    pieces.push(Piece { holder, line_id: shifts[0].from, count: held[holder] - given })
  }

  pieces
}

type LineId = Int where 0 <= it <= 2

test "the shifts lead to the new spread, and are the fewest that do" (
  paths: List<(LineId?, LineId?)>,
) {
  var before = Spread(), after = Spread()
  for (from, to) in paths {
    before.increment(from)
    after.increment(to)
  }

  shifts = between(before, after)
  places: List<Int?> = [none, 0, 1, 2]
  for place in places {
    left = shifts.filter(shift => shift.from == place).sum(shift => shift.count)
    joined = shifts.filter(shift => shift.to == place).sum(shift => shift.count)
    expect (before.get(place) else 0) - left + joined == (after.get(place) else 0)
    expect left == 0 or joined == 0
  }
}

type Few = Int where 1 <= it <= 4

test "splitting is the same as shifting one unit at a time" (held: List<Few>, counts: List<Few>) {
  var units = List<(Int, Int?)>(), shifts = List<Shift>(), shifted = 0
  for holder, count in held { units.grow_by(count, (holder, none)) }
  for to, count in counts {
    if shifted + count > units.size { break }
    shifts.push(Shift { from: none, to, count })
    for edit unit in units[shifted..shifted + count] { unit.1 = to }
    shifted += count
  }

  givers = units[..shifted].map(unit => unit.0)
  pieces = split(held.map(count => Int(count)), shifts)
  expect pieces.flat_map(it => List.filled(it.count, (Int(it.holder), it.line_id)))
    == units.filter(unit => givers.has(unit.0))
}
