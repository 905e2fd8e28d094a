// Works out which lines of a true-up an order closes.
import sql { Row }
import ./coverage { Count, Demand, Rights, Share, Supply }
import ./matching

// An audit's installations of one edition at one subsidiary. The `settled` ones were covered in the
// audit or by an order since, and the `open` ones are still on the true-up.
pub data Owed is Row { edition_id: Int, subsidiary_id: Int, settled: Count, open: Count }

// How many of each `owed` the order closes. `supplies` are all the lines up to and including that
// order's, and `bought` are its own.
//
// It matches in three rounds, and a later round never uncovers what an earlier one covered. So a
// line isn't closed with a unit that a settled installation needs, and what was bought for a line
// goes to that line before any other.
pub fn closed_by(owed: [Owed], supplies: [Supply], bought: [Rights]) -> List<Int> {
  claim result.size == owed.size
  claim every at, each in owed { 0 <= result[at] <= each.open }

  var shares = List<Share>()
  shares = matching.cover(demands(owed, _ => false), supplies, shares)
  shares = matching.cover(demands(owed, each => each.is_named_by(bought)), supplies, shares)
  shares = matching.cover(demands(owed, _ => true), supplies, shares)
  coverage.tally_demands(shares, 2 * owed.size).split_off(owed.size)
}

// The settled installations, and then the open ones that are in this round.
fn demands(owed: [Owed], is_in_round: fn(Owed) -> Bool) -> List<Demand> {
  owed.map(each => each.demand(each.settled))
    + owed.map(each => each.demand(if is_in_round(each) { each.open } else { 0 }))
}

fn Owed.demand(self, count: Count) -> Demand {
  Demand { edition_id: @edition_id, subsidiary_id: @subsidiary_id, count }
}

fn Owed.is_named_by(self, bought: [Rights]) -> Bool {
  bought.any(rights => rights.edition_id == @edition_id and rights.allow(@demand(@open)))
}
