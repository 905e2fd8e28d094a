-- This is a migration, so never edit it once it has run.
--
-- The checks of check_audit_units.sql, for evidence that has its own copy of each installation's
-- subsidiary. The installation may have moved by the time that its audit is signed.

-- A new audit's evidence is a copy of every installation's subsidiary, cores and assignments.
create or replace function check_new_audit() returns trigger language plpgsql set jit = off as $$
begin
  if new.status <> 'draft'
    or new.installed <> (select count(*) from installation where retired_at is null)
    or exists (
      select 1 from (
        select installation_id, subsidiary_id, cores, line_id, units
        from audit_assignment where audit_id = new.id
        union all
        select installation_id, installation.subsidiary_id, cores, line_id, assignment.units
        from assignment join installation on installation.id = installation_id) both_sides
      group by installation_id, subsidiary_id, cores, line_id, units having count(*) <> 2)
  then
    raise sqlstate 'P0101' using constraint = 'audit_is_of_everything';
  end if;
  return null;
end $$;

create or replace function check_signed_audit() returns trigger language plpgsql set jit = off as $$
begin
  -- No order has been entered since, and its totals and its true-up are those of its evidence.
  if new.last_order_id <> (select coalesce(max(id), 0) from purchase_order)
    or (new.installed, new.shortfall) <> (
      select coalesce(sum(installed), 0), coalesce(sum(uncovered), 0) from audit_tally
      where audit_id = new.id)
    or exists (
      select 1 from (select * from audit_tally where audit_id = new.id) tally
      full join (
        select edition_id, kept.subsidiary_id, count(distinct installation_id) as installed,
          coalesce(sum(kept.units) filter (where line_id is null), 0) as uncovered
        from audit_assignment kept join installation on installation.id = kept.installation_id
        where kept.audit_id = new.id group by edition_id, kept.subsidiary_id) evidence
        using (edition_id, subsidiary_id)
      where (tally.installed, tally.uncovered)
        is distinct from (evidence.installed, evidence.uncovered))
    -- Each installation has one size, and what it has and is missing is what that needs.
    or exists (
      select 1 from (
        select installation_id, min(cores) as cores, sum(units) as units,
          count(distinct coalesce(cores, 0)) as sizes
        from audit_assignment where audit_id = new.id group by installation_id) kept
      join installation on installation.id = kept.installation_id
      join edition on edition.id = installation.edition_id
      join product on product.id = edition.product_id
      where sizes > 1 or kept.units
        <> coalesce((greatest(kept.cores, minimum_cores) + cores_per_unit - 1) / cores_per_unit, 1))
  then
    raise sqlstate 'P0102' using constraint = 'signed_audit_adds_up';
  end if;

  -- More could be covered only if a spare unit fits an installation that's uncovered, or one that
  -- could hand its unit on to such an installation. This shares no code with the matching, so it
  -- also notices a row that the matching wasn't given, or an answer that wasn't saved.
  if exists (
    with recursive
      held as (
        select edition_id, kept.subsidiary_id, kept.line_id, sum(kept.units) as units
        from audit_assignment kept join installation on installation.id = kept.installation_id
        where kept.audit_id = new.id group by edition_id, kept.subsidiary_id, kept.line_id),
      in_force as (
        select line.* from purchase_line line join purchase_order on purchase_order.id = order_id
        where voided_at is null),
      spare as (
        select line_id, sum(units) as units from (
          select id as line_id, quantity as units from in_force
          union all select upgrades_line_id, -quantity from in_force
          union all select line_id, -units from held) change
        where line_id is not null group by line_id),
      granted as (
        select id as line_id, unnest(downgrade_ids || edition_id) as edition_id, subsidiary_ids
        from in_force),
      short as (
        select edition_id, subsidiary_id from held where line_id is null
        union
        select held.edition_id, held.subsidiary_id
        from short join granted using (edition_id) join held using (line_id)
        where subsidiary_ids is null or short.subsidiary_id = any(subsidiary_ids))
    select 1 from spare where units < 0
    union all
    select 1 from short join granted using (edition_id) join spare using (line_id)
    where units > 0 and (subsidiary_ids is null or subsidiary_id = any(subsidiary_ids)))
  then
    raise sqlstate 'P0103' using constraint = 'signed_shortfall_is_smallest';
  end if;
  return null;
end $$
