// Reads the server's reports, for the tests that run it.
import json { Json }
import server/scenarios { TestClient }
import ./scene { Company, Wanted }

pub fn live_shortfall(company: Company) -> Int {
  company.auditor.get("/shortfall").int_at("shortfall")
}

// ## True-ups

pub data Credit { order_id: Int, quantity: Int }

pub data TrueUpLine {
  edition_id: Int,
  subsidiary_id: Int,
  outstanding: Int,
  outdated: Bool,
  closed_by: List<Credit>,
}

pub data TrueUp is Json { status: Text, outstanding: Int, lines: List<TrueUpLine> }

pub fn true_up(company: Company, audit_id: Int) -> TrueUp {
  json.decode<TrueUp>(company.purchaser.get("/audits/{audit_id}/true-up").body)
}

pub fn status(company: Company, audit_id: Int) -> Text { true_up(company, audit_id).status }

pub fn outstanding(company: Company, audit_id: Int) -> List<Int> {
  true_up(company, audit_id).lines.map(line => line.outstanding)
}

pub fn outdated(company: Company, audit_id: Int) -> List<Bool> {
  true_up(company, audit_id).lines.map(line => line.outdated)
}

// Each order that closed some of the true-up's first line, and how many.
pub fn credits(company: Company, audit_id: Int) -> List<(Int, Int)> {
  true_up(company, audit_id).lines[0].closed_by.map(credit => (credit.order_id, credit.quantity))
}

// An order's lines for just what audit 1's true-up shows as outstanding.
pub fn listed(company: Company) -> List<Wanted> {
  true_up(company, 1).lines.filter(line => line.outstanding > 0).map(line => Wanted {
    edition_id: line.edition_id,
    quantity: line.outstanding,
    subsidiaries: :only([line.subsidiary_id]),
  })
}

// ## Evidence

pub data License { line_id: Int }

pub data Evidence is Json {
  id: Int,
  edition_id: Int,
  subsidiary_id: Int,
  basis: Text,
  license: License?,
}

// `path` is a page of the live evidence, or of an audit's.
pub fn read_evidence(viewer: TestClient, path: Str) -> List<Evidence> {
  json.decode<List<Evidence>>(viewer.get(path).json_at("items"))
}

// The line that covers each installation, in the order that they were declared.
pub fn lines_in_use(viewer: TestClient, path: Str = "/installations") -> List<Int?> {
  read_evidence(viewer, path).map(item => item.license?.line_id)
}

pub data Grant { units: Int, license: License }

// These fields aren't optional, so that a test fails if a per-core installation lacks one.
pub data PerCoreEvidence is Json {
  id: Int,
  basis: Text,
  units: Int,
  missing: Int,
  licenses: List<Grant>,
}

pub fn read_per_core_evidence(viewer: TestClient, path: Str) -> List<PerCoreEvidence> {
  json.decode<List<PerCoreEvidence>>(viewer.get(path).json_at("items"))
}

pub fn PerCoreEvidence.held(self) -> Int { @licenses.sum(grant => grant.units) }

pub fn PerCoreEvidence.held_of(self, line_id: Int) -> Int {
  @licenses.filter(grant => grant.license.line_id == line_id).sum(grant => grant.units)
}
