-- This is a migration, so never edit it once it has run.
--
-- An installation's rows add up to just what its cores need, and each is within its line's rights.
-- One order can move every installation's units, so each statement only notes the installations that
-- it touched, and they're checked together at the commit. That relies on the turn (access.Turn).
create table unchecked_change (installation_ids bigint[] not null);

create function note_installations() returns trigger language plpgsql as $$
begin
  insert into unchecked_change select array(select id from changed);
  return null;
end $$;

create function note_assignments() returns trigger language plpgsql as $$
begin
  insert into unchecked_change select array(select installation_id from changed);
  return null;
end $$;

create trigger note_added after insert on installation referencing new table as changed
  for each statement execute function note_installations();
create trigger note_updated after update on installation referencing new table as changed
  for each statement execute function note_installations();
create trigger note_added after insert on assignment referencing new table as changed
  for each statement execute function note_assignments();
create trigger note_updated after update on assignment referencing new table as changed
  for each statement execute function note_assignments();
create trigger note_replaced after update on assignment referencing old table as changed
  for each statement execute function note_assignments();
create trigger note_deleted after delete on assignment referencing old table as changed
  for each statement execute function note_assignments();

create function check_units() returns trigger language plpgsql
  set enable_seqscan = off set jit = off set plan_cache_mode = force_generic_plan as $$
declare
  touched bigint[];
  adds_up boolean;
  is_entitled boolean;
begin
  with noted as (delete from unchecked_change returning installation_ids)
  select array(select distinct unnest(installation_ids) from noted) into touched;

  select
    bool_and((cores is null) = (cores_per_unit is null) and parts.units = case
      when retired_at is not null then 0
      else coalesce((greatest(cores, minimum_cores) + cores_per_unit - 1) / cores_per_unit, 1) end),
    bool_and(parts.are_entitled)
  into adds_up, is_entitled
  from installation
  join edition on edition.id = installation.edition_id
  join product on product.id = edition.product_id
  cross join lateral (
    select coalesce(sum(part.units), 0) as units, bool_and(
      (part.edition_id, part.subsidiary_id) = (installation.edition_id, installation.subsidiary_id)
      and (part.line_id is null or (
        select part.edition_id = any(line.downgrade_ids || line.edition_id)
          and (line.subsidiary_ids is null or part.subsidiary_id = any(line.subsidiary_ids))
        from purchase_line line where line.id = part.line_id))) as are_entitled
    from assignment part where part.installation_id = installation.id) parts
  where installation.id = any(touched);

  if not adds_up then
    raise sqlstate 'P0105' using constraint = 'units_add_up';
  elsif not is_entitled then
    raise sqlstate 'P0106' using constraint = 'unit_is_entitled';
  end if;
  return null;
end $$;

create constraint trigger check_units after insert on unchecked_change
  deferrable initially deferred for each row execute function check_units()
