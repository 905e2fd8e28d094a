-- This is a migration, so never edit it once it has run.
--
-- The check of check_closings.sql, which read every order's closings of a line to find one order's.
-- This finds it by the primary key. With a plain `=`, Postgres may use the index on order_id
-- instead, and read all of a wide order's closings for each line.
create or replace function check_new_closings() returns trigger language plpgsql
  set enable_seqscan = off set jit = off set plan_cache_mode = force_generic_plan as $$
declare
  credited record;
begin
  for credited in
    select distinct added.order_id, tally.audit_id, edition.product_id
    from added join audit_tally tally on tally.id = added.tally_id
    join edition on edition.id = tally.edition_id
  loop
    if (
      with tally as materialized (
        select * from audit_tally where audit_id = credited.audit_id
          and edition_id = any(array(
            select id from edition where product_id = credited.product_id)))
      select
        (select sum((
            select quantity from closing
            where (tally_id, order_id)
              between (tally.id, credited.order_id) and (tally.id, credited.order_id)))
          from tally)
        > (select coalesce(sum(line.quantity), 0) from purchase_line line
          where line.order_id = credited.order_id and exists (
            select 1 from tally
            where tally.edition_id = any(line.downgrade_ids || line.edition_id)
              and (line.subsidiary_ids is null or tally.subsidiary_id = any(line.subsidiary_ids)))))
    then
      raise sqlstate 'P0104' using constraint = 'closing_is_within_purchase';
    end if;
  end loop;
  return null;
end $$
