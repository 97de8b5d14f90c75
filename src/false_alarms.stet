// Leaves out the faults whose sources the team has accepted.
part proofs/false_alarms

import ./audit { Audit, Check }
import ./faults { Fault }
import ./known_faults { has_fault, sightings_in }
import ./origins { SourceId }
import ./pieces { Piece, PieceId }
import ./traces { Traces, is_traced, leads_to }

spec fn is_accepted(traces: Traces, accepted: Set<SourceId>, piece: Str, fault: Fault) -> Bool {
  any id in accepted { leads_to(traces, piece, fault, id) }
}

// `after` has the same editions, pieces and checks as `before`, and the faults that aren't
// accepted.
spec fn lacks_just_accepted(
  before: Audit,
  after: Audit,
  traces: Traces,
  accepted: Set<SourceId>,
) -> Bool {
  differ_only_in_faults(before, after) and every url: Text, piece: PieceId, fault: Fault {
    has_fault(after, url, piece, fault)
      == (has_fault(before, url, piece, fault) and not is_accepted(traces, accepted, piece, fault))
  }
}

spec fn differ_only_in_faults(before: Audit, after: Audit) -> Bool {
  after.checkers == before.checkers
    and identical(after.rejected, before.rejected)
    and (every check: Check { after.results.has(check) == before.results.has(check) })
    and (every url: Text { after.pages.has(url) == before.pages.has(url) })
    and every url, page in before.pages {
      after.pages.get(url) is some(now)
        and now.edition == page.edition
        and now.pieces.keys() == page.pieces.keys()
    }
}

// Returns the audit as it would be if the accepted faults had never been found.
pub fn leave_out(
  audit: Audit,
  catalog: Map<PieceId, Piece>,
  edit traces: Traces,
  accepted: Set<SourceId>,
) -> Audit {
  // Every known fault has a source, and is left out exactly when that's listed.
  claim every url: Text, piece: PieceId, fault: Fault {
    if has_fault(audit, url, piece, fault) { is_traced(traces, piece, fault) }
  }

  claim lacks_just_accepted(audit, result, traces, accepted)

  traces.trace_all(catalog, sightings_in(audit))
  audit.without_faults((piece, fault) => is_listed(traces, accepted, piece, fault))
}

// A result for a piece that's on no page, or from a checker that isn't in use, hasn't been traced.
fn is_listed(traces: Traces, accepted: Set<SourceId>, piece: Str, fault: Fault) -> Bool {
  claim result == is_accepted(traces, accepted, piece, fault)

  traces.origin(piece, fault) is some(origin) and accepted.has(origin.id)
}
