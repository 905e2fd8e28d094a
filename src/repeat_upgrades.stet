// Units that are upgraded again are traded before they close any line. In a trade, a covered
// installation moves to one of them, and the unit that this frees goes to one of their losses. The
// losses that they fit themselves have been covered already.
part of closing

fn Standing.trade_repeat_upgrades(edit self, order: Order) {
  claim @keeps_track_of(old self)
  claim if order.lineages.is_empty() { @held == old @held }

  for lineage in order.lineages {
    Lineage { upgrade, line_ids, earlier } = lineage
    if earlier.is_empty() { continue }

    own = order.supplies.filter(it => line_ids.has(it.line_id))
    @trade_with_any_line(own, earlier, order.supplies)

    // For what it uncovered itself, it frees the lines that it would have by going straight.
    came_from = earlier.map(it => it.base_id) + [upgrade.base_id]
    @trade_with_given_lines(own, came_from, [upgrade], order.supplies)
  }
}

// Trades `own` units for those of `line_ids`, to cover the losses of `upgrades`.
fn Standing.trade_with_given_lines(
  edit self,
  own: [Supply],
  line_ids: [Int],
  upgrades: [Upgrade],
  supplies: [Supply],
) {
  claim @keeps_track_of(old self)

  if not @has_spare_for(upgrades, own) { return }

  var ids = Set.of(line_ids)
  others = supplies.filter(it => ids.has(it.line_id))
  ids.extend(own.map(it => it.line_id))
  with_holders(
    edit @held,
    id => ids.has(id),
    holders => {
      cover_losses(edit holders, edit @lost, upgrades, in_use(others, holders) + own)
    },
  )
}

// Matching all of a large product for each of an order's 200 lines would take too long, so this
// starts with the few lines that are likely to be enough.
fn Standing.trade_with_any_line(edit self, own: [Supply], upgrades: [Upgrade], supplies: [Supply]) {
  claim @keeps_track_of(old self)

  if not @has_spare_for(upgrades, own) { return }

  wanted = @lost.filter(it => upgrades.has(it.upgrade)).map(it => it.installed)
  line_ids = freeable(@held, own, wanted, supplies)
  var tried = 0
  while tried < line_ids.size {
    tried = min(8 * tried + 8, line_ids.size)
    @trade_with_given_lines(own, line_ids[..tried], upgrades, supplies)
  }
}

// Whether the `upgrades` have left an installation without a unit, and `own` has one to spare.
fn Standing.has_spare_for(self, upgrades: [Upgrade], own: [Supply]) -> Bool {
  @lost.any(it => upgrades.has(it.upgrade)) and own.any(supply => {
    @held.filter(it => it.line_id == supply.line_id).sum(it => Int(it.installed.count))
      < supply.usable()
  })
}

// The lines of which `own` could free a unit, from those that take the fewest moves to those that
// take the most. It's empty if none of them fits any of the `wanted`.
fn freeable(held: [Holding], own: [Supply], wanted: [Demand], supplies: [Supply]) -> List<Int> {
  supply_at = positions(supplies)
  var unmoved = held.group_by(it => (it.installed.edition_id, it.installed.subsidiary_id)).values()
  var found = own.map(it => it.line_id), seen = Set.of(found), next = 0, is_any_wanted = false
  while next < found.size {
    rights =
      supplies[supply_at.get(found[next]) else panic("what's held is among the supplies")].rights
    is_any_wanted = is_any_wanted or wanted.any(it => rights.allow(it))
    for at in reverse 0..unmoved.size {
      if not rights.allow(unmoved[at][0].installed) { continue }
      for holding in unmoved.swap_remove(at) {
        if seen.add(holding.line_id) { found.push(holding.line_id) }
      }
    }

    next += 1
  }

  if is_any_wanted { found.split_off(own.size) } else { [] }
}
