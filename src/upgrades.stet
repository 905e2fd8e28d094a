// An upgrade consumes units that an audit's installations may be using. Those that it leaves
// without one are its losses, and these steps find other units for them.
part of closing

// An upgrade, with the lines that its units are now on, and where they came from.
data Lineage {
  upgrade: Upgrade,
  line_ids: List<Int>,
  earlier: List<Upgrade>,  // The upgrades that its units had already been through.
}

fn Lineage.of(upgrade: Upgrade, lines: [Line]) -> Lineage {
  Lineage {
    upgrade,
    line_ids: lines.filter(line => Upgrade.of(line) == upgrade).map(line => line.id),
    earlier: upgrades_behind(upgrade.base_id, lines),
  }
}

fn upgrades_in(lines: [Line]) -> List<Upgrade> {
  claim if every line in lines { line.upgrades_line_id is none } { result.is_empty() }

  var found = List<Upgrade>()
  for line in lines { found.push_unique(Upgrade.of(line) else continue) }

  found
}

fn Upgrade.of(line: Line) -> Upgrade? {
  Upgrade { order_id: line.order_id, base_id: try line.upgrades_line_id }
}

// The upgrades that a line's units have come through.
fn upgrades_behind(line_id: Int, lines: [Line]) -> List<Upgrade> {
  var found = List<Upgrade>(), id = line_id
  for line in reverse lines {
    if line.id != id { continue }
    upgrade = Upgrade.of(line) else break
    found.push(upgrade)
    id = upgrade.base_id
  }

  found
}

// ## The steps of `follow`, in order
// One more, `trade_repeat_upgrades`, has a file of its own.

// Gives each upgrade's units to what their old units covered, and then to what those had covered
// before an earlier upgrade. Any that the old line no longer has room for are lost.
fn Standing.carry_over(edit self, order: Order) {
  claim @keeps_track_of(old self)
  claim if order.lineages.is_empty() { @held == old @held }

  for lineage in order.lineages {
    invariant @keeps_track_of(old self)

    Lineage { upgrade, line_ids, earlier } = lineage
    family = order.supplies.filter(it => it.line_id == upgrade.base_id or line_ids.has(it.line_id))
    with_holders(
      edit @held,
      id => id == upgrade.base_id,
      holders => {
        displaced = evict(edit holders, family)
        for installed in assign(edit holders, displaced, family) {
          @lost.push(Loss { installed, upgrade })
        }

        cover_losses(edit holders, edit @lost, earlier, family)
      },
    )
  }
}

// The order's losses get the spare units of older lines, but none of its own yet.
fn Standing.use_older_spares(edit self, order: Order) {
  claim @keeps_track_of(old self)
  claim if order.lineages.is_empty() { @held == old @held }

  @use_spares(order.upgrades(), order.supplies, except: order.bought)
}

// What a void uncovered comes before the true-up's lines. So where an upgrade takes spare units
// that made up for one, the order's upgrades have to make up for it instead.
fn Standing.replace_stand_ins(edit self, order: Order) {
  claim @keeps_track_of(old self)
  claim if order.lineages.is_empty() { @held == old @held }

  of_stand_ins = order.upgrades().filter(it => @standing_in.has(it.base_id))
  @use_spares(of_stand_ins, order.supplies, except: order.outright())
}

// The upgrades' units that closed nothing may yet keep an installation covered, as they do live.
fn Standing.use_leftover_upgrades(edit self, order: Order) {
  claim @keeps_track_of(old self)
  claim if order.lineages.is_empty() { @held == old @held }

  @use_spares(order.upgrades(), order.supplies, except: order.outright())
}

// ## Covering losses

fn Order.upgrades(self) -> List<Upgrade> { @lineages.map(it => it.upgrade) }
fn Order.outright(self) -> List<Line> { @bought.filter(line => line.upgrades_line_id is none) }

// Covers the losses of `upgrades` with the spare units of any line but those in `except`.
fn Standing.use_spares(edit self, upgrades: [Upgrade], supplies: [Supply], except: [Line]) {
  claim @keeps_track_of(old self)
  claim if upgrades.is_empty() { @held == old @held }

  if upgrades.is_empty() { return }

  (capped, others) = split(supplies, except)
  cover_losses(edit @held, edit @lost, upgrades, others + in_use(capped, @held))
}

// Finds units among `supplies` for the losses of `upgrades`.
fn cover_losses(
  edit held: List<Holding>,
  edit lost: List<Loss>,
  upgrades: [Upgrade],
  supplies: [Supply],
) {
  claim if every it in old lost { not upgrades.has(it.upgrade) } { held == old held }
  claim every audited: List<Demand> {
    if hold_among(old held, audited) and lose_among(old lost, audited) {
      hold_among(held, audited) and lose_among(lost, audited)
    }
  }

  wanted =
    lost.map(it => if upgrades.has(it.upgrade) { it.installed } else { it.installed.with_count(0) })
  for at, left in assign(edit held, wanted, supplies) {
    lost[at].installed.count -= wanted[at].count - left.count
  }

  lost.retain(it => it.installed.count > 0)
}
