// Why nothing that arrives late reopens a finding or a source. Only the prover uses this.
part of state

pub type LateArrival = result(Check, List<Fault>) | edition(url: Text, Page)

// Any result may be late, but an edition only if one at least as high has been read.
fn State.receive(edit self, late: LateArrival) {
  match late {
    :result(check, faults) => @apply(:result(check, faults))
    :edition(url, page) => if @audit.pages.get(url) is some(known)
        and page.edition <= known.edition {
      @apply(:page(url, page))
    }
  }
}

// Whatever results have come in, and whenever they came, a piece that only old editions had never
// gets a finding, and doesn't keep one.
pub proof fn old_editions_open_nothing(audit: Audit, open: Set<PieceId>, piece: PieceId) {
  require every _, page in audit.pages { not page.pieces.has(piece) }

  claim not findings.changes(audit, open).opened.has(piece)
  claim if open.has(piece) { findings.changes(audit, open).gone.has(piece) }
}

// A fixed piece stays fixed after any result or any copy of an old edition, so the same holds for
// the next. Once the team has been told that its finding is gone, there's no other notice about it.
pub fn late_arrivals_send_no_notice(
  take state: State,
  piece: PieceId,
  late: LateArrival,
) -> ProofOnly<Bool> {
  proved require is_fixed(state.audit, piece)

  claim result

  was_open = state.ledger.open_findings.has(piece)
  state.receive(late)
  is_quiet = state.due_finding_notices()
    .all(notice => notice.subject is :finding(finding) and finding.piece != piece)
  proof_only(
    is_fixed(state.audit, piece)
      and (was_open or (is_quiet and not state.ledger.open_findings.has(piece)))
  )
}

// Once a source has been called gone, no result and no copy of an old edition makes it known again,
// or stops it from counting as mended, so the same holds for the next.
pub fn late_arrivals_reopen_no_source(
  take state: State,
  traces: Traces,
  gone: Origin,
  late: LateArrival,
) -> ProofOnly<Bool> {
  proved require is_mended(state.audit, traces, gone.id, gone.element)

  // A fault is only traced to an element that its piece holds. origins.tests tries that.
  proved require every piece: PieceId, fault: Fault {
    if leads_to(traces, piece, fault, gone.id) { may_hold(traces, piece, gone.element) }
  }

  claim result

  state.receive(late)
  proof_only(is_mended(state.audit, traces, gone.id, gone.element))
}
