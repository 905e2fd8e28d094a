-- This is a migration, so never edit it once it has run.
--
-- An order isn't credited with more of a product than its units that fit one of the audit's
-- installations. That's a rule about a sum, so it's checked once for each statement and not for
-- each closing. It relies on the turn (access.Turn) to keep other changes out until the commit.
--
-- One order can add most of the table's rows, so the planner's statistics are no guide here. Each
-- row is found through an index, by way of the true-up's lines for the product.
create function check_new_closings() returns trigger language plpgsql
  set enable_seqscan = off set jit = off as $$
declare
  credited record;
begin
  for credited in
    select distinct added.order_id, tally.audit_id, edition.product_id
    from added join audit_tally tally on tally.id = added.tally_id
    join edition on edition.id = tally.edition_id
  loop
    if (
      with tally as materialized (
        select * from audit_tally where audit_id = credited.audit_id
          and edition_id = any(array(
            select id from edition where product_id = credited.product_id)))
      select
        (select sum((
            select sum(quantity) filter (where order_id = credited.order_id) from closing
            where tally_id = tally.id))
          from tally)
        > (select coalesce(sum(line.quantity), 0) from purchase_line line
          where line.order_id = credited.order_id and exists (
            select 1 from tally
            where tally.edition_id = any(line.downgrade_ids || line.edition_id)
              and (line.subsidiary_ids is null or tally.subsidiary_id = any(line.subsidiary_ids)))))
    then
      raise sqlstate 'P0104' using constraint = 'closing_is_within_purchase';
    end if;
  end loop;
  return null;
end $$;

create trigger check_new_closings after insert on closing referencing new table as added
  for each statement execute function check_new_closings()
