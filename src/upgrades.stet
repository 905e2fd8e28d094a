// An upgrade consumes units that an audit's installations may be using. Those that it leaves
// without one are its losses, and these steps find other units for them.
part of closing

// An upgrade, with the lines that its units are now on, and where they came from.
data Lineage {
  upgrade: Upgrade,
  line_ids: List<Int>,
  earlier: List<Upgrade>,  // The upgrades that its units had already been through.
}

fn Lineage.of(upgrade: Upgrade, lines: [Line]) -> Lineage {
  Lineage {
    upgrade,
    line_ids: lines.filter(line => Upgrade.of(line) == upgrade).map(line => line.id),
    earlier: upgrades_behind(upgrade.base_id, lines),
  }
}

// The ids of the lines that these upgrade.
fn bases_of(lines: [Line]) -> List<Int> {
  claim if every line in lines { line.upgrades_line_id is none } { result.is_empty() }

  var ids = List<Int>()
  for line in lines { ids.push(line.upgrades_line_id else continue) }

  ids
}

fn Upgrade.of(line: Line) -> Upgrade? {
  Upgrade { order_id: line.order_id, base_id: try line.upgrades_line_id }
}

// The upgrades that a line's units have come through.
fn upgrades_behind(line_id: Int, lines: [Line]) -> List<Upgrade> {
  var found = List<Upgrade>(), id = line_id
  for line in reverse lines {
    if line.id != id { continue }
    upgrade = Upgrade.of(line) else break
    found.push(upgrade)
    id = upgrade.base_id
  }

  found
}

// Gives an upgrade's units to what their old units covered, and then to what those had covered
// before an earlier upgrade. Any that the old line no longer has room for are lost.
fn Standing.carry_over(edit self, lineage: Lineage, supplies: [Supply]) {
  claim @waiting == old @waiting
  claim every audited: List<Demand> {
    if (old self).is_of(audited) { @is_of(audited) }
  }

  Lineage { upgrade, line_ids, earlier } = lineage
  family = supplies.filter(it => it.line_id == upgrade.base_id or line_ids.has(it.line_id))
  with_holders(
    edit @held,
    id => id == upgrade.base_id,
    holders => {
      displaced = evict(edit holders, family)
      for installed in assign(edit holders, displaced, family) {
        @lost.push(Loss { installed, upgrade })
      }

      cover_losses(edit holders, edit @lost, earlier, family)
    },
  )
}

// Finds units among `supplies` for the losses of `upgrades`.
fn cover_losses(
  edit held: List<Holding>,
  edit lost: List<Loss>,
  upgrades: [Upgrade],
  supplies: [Supply],
) {
  claim if every it in old lost { not upgrades.has(it.upgrade) } { held == old held }
  claim every audited: List<Demand> {
    if hold_among(old held, audited) and lose_among(old lost, audited) {
      hold_among(held, audited) and lose_among(lost, audited)
    }
  }

  wanted =
    lost.map(it => if upgrades.has(it.upgrade) { it.installed } else { it.installed.with_count(0) })
  for at, left in assign(edit held, wanted, supplies) {
    lost[at].installed.count -= wanted[at].count - left.count
  }

  lost.retain(it => it.installed.count > 0)
}
