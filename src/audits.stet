// An audit is a copy of every installation's assignment at one moment. An auditor takes it, reviews
// it and signs it. The live assignments go on changing, and the copy doesn't.
import error
import json { Json }
import sql { Row }
import server/db { Page, Tx }
import server/http { Created }
import server/row
import server/verbs { Verbs }
import ./access { Auditor, Bearer, Office, Purchaser }
import ./evidence { Evidence, Filter }
import ./fields { Added, Name, Paging }

pub fn add_routes(edit router: http.Router<Bearer>) {
  router.read("GET /audits", list_audits)
  router.query("GET /audits/:id", show_audit)
  router.with(evidence.page_limits, pages => pages.query("GET /audits/:id/evidence", list_evidence))
  router.with(access.turn_limits, changes => {
    changes.change("POST /audits", take_audit)
    changes.change("POST /audits/:id/sign", sign)
    changes.change("DELETE /audits/:id", discard)
  })
}

// A draft goes stale when the rights change, since its shortfall may no longer be the smallest.
type Status = draft | stale | signed
Status is Row

data Audit is Json, Row {
  id: Int,
  name: Text,
  status: Status,
  installed: Int,
  shortfall: Int,
  taken_by: Int,
  taken_at: Moment,
  signed_by: Int?,
  signed_at: Moment?,
}

fn list_audits(_: Office, paging: Paging) -> Page<Audit> {
  db.page<Audit>(access.audits(), "id", paging.page())
}

fn find(edit tx: Tx, id: Int) -> Audit { error.found(tx.find<Audit>(access.audits(), id)) }

fn show_audit(_: Office, edit tx: Tx, id: Int) -> Audit { find(edit tx, id) }

fn list_evidence(
  caller: Office,
  edit tx: Tx,
  id: Int,
  filter: Filter,
  paging: Paging,
) -> Page<Evidence> {
  audit = find(edit tx, id)
  kept = access.audit_assignments().where("audit_id = {audit.id}")

  // With a plain join, Postgres reads all of an audit for each page until it has analyzed it.
  source = evidence.Source {
    installations: """
      select id, system, edition_id, audited.subsidiary_id, declared_by, declared_at,
        audited.cores, is_covered
      from {access.all_installations(caller)}
      cross join lateral (
        select min(part.subsidiary_id) as subsidiary_id, min(part.cores) as cores,
          bool_and(line_id is not null) as is_covered
        from {kept} part where installation_id = installation.id group by installation_id) audited
      """,
    assignments: "select * from {kept}",
  }

  evidence.page(edit tx, source, filter, paging.page())
}

data NewAudit is Json { name: Name }

fn take_audit(auditor: Auditor, edit tx: Tx, new: NewAudit) -> Created<Added> {
  assignments = access.assignments_to_count()
  added = row.required(tx.execute_one<Added>("""
    insert into {access.audits_to_edit(auditor)}
      (name, taken_by, installed, shortfall, last_order_id)
    values (
      {new.name}, {auditor.id},
      (select count(distinct assignment.installation_id) from {assignments}),
      (select coalesce(sum(assignment.units), 0) from {assignments} where assignment.line_id is null),
      (select coalesce(max(purchase_order.id), 0) from {access.orders()}))
    returning id
    """))
  tx.execute("""
    insert into {access.audit_assignments_to_edit(auditor)}
      (audit_id, installation_id, subsidiary_id, cores, line_id, units)
    select {added.id}, installation_id, assignment.subsidiary_id, cores, line_id, assignment.units
    from {assignments}
    join {access.installations_to_count()} on installation.id = assignment.installation_id
    order by installation_id
    """)
  tx.execute("""
    insert into {access.tallies_to_edit(auditor)}
      (audit_id, edition_id, subsidiary_id, installed, uncovered)
    select {added.id}, edition_id, subsidiary_id, count(distinct installation_id),
      coalesce(sum(units) filter (where line_id is null), 0)
    from {assignments} group by edition_id, subsidiary_id order by edition_id, subsidiary_id
    """)
  Created(added)
}

// Has to follow every change to the orders.
pub fn mark_drafts_stale(purchaser: Purchaser, edit tx: Tx) {
  tx.execute(
    "update {access.drafts_to_mark(purchaser)} set status = 'stale' where status = 'draft'"
  )
}

fn sign(auditor: Auditor, edit tx: Tx, id: Int) {
  match find(edit tx, id).status {
    :signed => fail already_signed()
    :stale => fail error.conflict("The orders have changed. Take a new audit.", code: "stale")
    :draft => tx.must_change("""
      update {access.audits_to_edit(auditor)}
      set status = 'signed', signed_by = {auditor.id}, signed_at = now() where id = {id}
      """)
  }
}

fn discard(auditor: Auditor, edit tx: Tx, id: Int) {
  if find(edit tx, id).status is :signed { fail already_signed() }
  tx.must_change("delete from {access.audits_to_edit(auditor)} where id = {id}")
}

fn already_signed() -> error.Error { error.conflict("It's signed.", code: "already_signed") }
