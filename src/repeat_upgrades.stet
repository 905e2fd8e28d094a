// Before units that are upgraded again close any line, they free other units for the installations
// that their upgrades have uncovered. Those that they fit themselves have been covered already.
part of closing

// Does that for each of an order's upgrades of `base_ids` whose units had been upgraded before.
fn Standing.recover_by_freeing(
  edit self,
  order_id: Int,
  base_ids: [Int],
  lines: [Line],
  supplies: [Supply],
) {
  claim @waiting == old @waiting
  claim if base_ids.is_empty() { @held == old @held }
  claim every audited: List<Demand> {
    if (old self).is_of(audited) { @is_of(audited) }
  }

  for base_id in Set.of(base_ids) {
    (upgrade, earlier) = (Upgrade { order_id, base_id }, upgrades_behind(base_id, lines))
    if earlier.is_empty() { continue }

    own_ids = lines.filter(line => Upgrade.of(line) == upgrade).map(line => line.id)
    own = supplies.filter(it => own_ids.has(it.line_id))
    @free_any_for(earlier, own, supplies)

    // For what it uncovered itself, it frees the lines that it would have by going straight.
    @free_for([upgrade], own, earlier.map(it => it.base_id) + [base_id], supplies)
  }
}

// Whether the `upgrades` have left an installation without a unit, and `own` has one to spare.
fn Standing.has_spare_for(self, upgrades: [Upgrade], own: [Supply]) -> Bool {
  @lost.any(it => upgrades.has(it.upgrade)) and own.any(supply => {
    @held.filter(it => it.line_id == supply.line_id).sum(it => Int(it.installed.count))
      < supply.usable()
  })
}

// Covers what the `upgrades` uncovered with the units of `line_ids` that `own` can free.
fn Standing.free_for(
  edit self,
  upgrades: [Upgrade],
  own: [Supply],
  line_ids: [Int],
  supplies: [Supply],
) {
  claim @waiting == old @waiting
  claim every audited: List<Demand> {
    if (old self).is_of(audited) { @is_of(audited) }
  }

  if not @has_spare_for(upgrades, own) { return }

  var ids = Set.of(line_ids)
  others = supplies.filter(it => ids.has(it.line_id))
  ids.extend(own.map(it => it.line_id))
  var holders = @held.filter(it => ids.has(it.line_id))
  @held.retain(it => not ids.has(it.line_id))

  recover(edit holders, edit @lost, it => upgrades.has(it), in_use(others, holders) + own)
  @held.append(holders)
}

// Like `free_for`, with any line. Matching all of a large product for each of an order's 200 lines
// would take too long, so this starts with the few lines that are likely to be enough.
fn Standing.free_any_for(edit self, upgrades: [Upgrade], own: [Supply], supplies: [Supply]) {
  claim @waiting == old @waiting
  claim every audited: List<Demand> {
    if (old self).is_of(audited) { @is_of(audited) }
  }

  if not @has_spare_for(upgrades, own) { return }

  wanted = @lost.filter(it => upgrades.has(it.upgrade)).map(it => it.installed)
  line_ids = freeable(@held, own, wanted, supplies)
  var tried = 0
  while tried < line_ids.size {
    tried = min(8 * tried + 8, line_ids.size)
    @free_for(upgrades, own, line_ids[..tried], supplies)
  }
}

// The lines of which `own` could free a unit, from those that take the fewest moves to those that
// take the most. It's empty if none of them fits any of the `wanted`.
fn freeable(held: [Holding], own: [Supply], wanted: [Demand], supplies: [Supply]) -> List<Int> {
  supply_at = positions(supplies)
  var unmoved = held.group_by(it => (it.installed.edition_id, it.installed.subsidiary_id)).values()
  var found = own.map(it => it.line_id), seen = Set.of(found), next = 0, is_any_wanted = false
  while next < found.size {
    rights =
      supplies[supply_at.get(found[next]) else panic("what's held is among the supplies")].rights
    is_any_wanted = is_any_wanted or wanted.any(it => rights.allow(it))
    for at in reverse 0..unmoved.size {
      if not rights.allow(unmoved[at][0].installed) { continue }
      for holding in unmoved.swap_remove(at) {
        if seen.add(holding.line_id) { found.push(holding.line_id) }
      }
    }

    next += 1
  }

  if is_any_wanted { found.split_off(own.size) } else { [] }
}
