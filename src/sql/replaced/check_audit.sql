-- This is a migration, so never edit it once it has run.
--
-- These rules read all of an audit's evidence, and are checked once, when it's taken or signed. They
-- rely on the turn (access.Turn) to keep other changes out until the commit.

-- A new audit's evidence is a copy of every installation's assignment.
create function check_new_audit() returns trigger language plpgsql as $$
begin
  if new.status <> 'draft'
    or new.installed <> (select count(*) from installation where retired_at is null)
    or new.installed <> (
      select count(*) from audit_assignment kept
      join installation on installation.id = kept.installation_id
      where kept.audit_id = new.id and installation.retired_at is null
        and installation.line_id is not distinct from kept.line_id)
  then
    raise sqlstate 'P0101' using constraint = 'audit_is_of_everything';
  end if;
  return null;
end $$;

create constraint trigger check_new_audit after insert on audit
  deferrable initially deferred for each row execute function check_new_audit();

create function check_signed_audit() returns trigger language plpgsql set jit = off as $$
begin
  -- No order has been entered since, and its totals and its true-up are those of its evidence.
  if new.last_order_id <> (select coalesce(max(id), 0) from purchase_order)
    or (new.installed, new.shortfall) <> (
      select coalesce(sum(installed), 0), coalesce(sum(uncovered), 0) from audit_tally
      where audit_id = new.id)
    or exists (
      select 1 from (select * from audit_tally where audit_id = new.id) tally
      full join (
        select edition_id, subsidiary_id, count(*) as installed, count(kept.line_id) as covered
        from audit_assignment kept join installation on installation.id = kept.installation_id
        where kept.audit_id = new.id group by edition_id, subsidiary_id) evidence
        using (edition_id, subsidiary_id)
      where (tally.installed, tally.installed - tally.uncovered)
        is distinct from (evidence.installed, evidence.covered))
  then
    raise sqlstate 'P0102' using constraint = 'signed_audit_adds_up';
  end if;

  -- More could be covered only if a spare unit fits an installation that's uncovered, or one that
  -- could hand its unit on to such an installation. This shares no code with the matching, so it
  -- also notices a row that the matching wasn't given, or an answer that wasn't saved.
  if exists (
    with recursive
      held as (
        select edition_id, subsidiary_id, kept.line_id, count(*) as units
        from audit_assignment kept join installation on installation.id = kept.installation_id
        where kept.audit_id = new.id group by edition_id, subsidiary_id, kept.line_id),
      in_force as (
        select line.* from purchase_line line join purchase_order on purchase_order.id = order_id
        where voided_at is null),
      spare as (
        select line_id, sum(units) as units from (
          select id as line_id, quantity as units from in_force
          union all select upgrades_line_id, -quantity from in_force
          union all select line_id, -units from held) change
        where line_id is not null group by line_id),
      granted as (
        select id as line_id, unnest(downgrade_ids || edition_id) as edition_id, subsidiary_ids
        from in_force),
      short as (
        select edition_id, subsidiary_id from held where line_id is null
        union
        select held.edition_id, held.subsidiary_id
        from short join granted using (edition_id) join held using (line_id)
        where subsidiary_ids is null or short.subsidiary_id = any(subsidiary_ids))
    select 1 from spare where units < 0
    union all
    select 1 from short join granted using (edition_id) join spare using (line_id)
    where units > 0 and (subsidiary_ids is null or subsidiary_id = any(subsidiary_ids)))
  then
    raise sqlstate 'P0103' using constraint = 'signed_shortfall_is_smallest';
  end if;
  return null;
end $$;

create constraint trigger check_signed_audit after update on audit
  deferrable initially deferred for each row when (new.status = 'signed')
  execute function check_signed_audit()
