// Why nothing that arrives late reopens a finding or a source. Only the prover uses this.
part of state

pub type LateArrival = result(Check, List<Fault>) | edition(url: Text, Page)

// Whatever results have come in, and whenever they came, a piece that only old editions had never
// gets a finding, and doesn't keep one.
pub proof fn old_editions_open_nothing(state: Audit, open: Set<PieceId>, piece: PieceId) {
  require every _, page in state.pages { not page.pieces.has(piece) }

  claim not Review.of(state, open).opened.has(piece)
  claim if open.has(piece) { Review.of(state, open).gone.has(piece) }
}

// Once a finding has been called gone, no result and no copy of an old edition opens it again, or
// even stops it from counting as gone, so the same holds for the next.
pub fn late_arrivals_reopen_nothing(
  take state: Audit,
  open: Set<PieceId>,
  piece: PieceId,
  late: LateArrival,
) -> Bool {
  claim result

  if not Review.of(state, open).gone.has(piece) { return true }
  match late {
    :result(check, faults) => state.record(check, faults)
    :edition(url, page) => if state.pages.get(url) is some(known)
        and page.edition <= known.edition {
      state.publish(url, page)
    }
  }

  Review.of(state, open).gone.has(piece) and not Review.of(state, Set()).opened.has(piece)
}

// Once the team has been told that a finding is gone, no result and no copy of an old edition leads
// to another notice about it. It stays fixed, so the same holds for the next.
pub fn late_arrivals_send_no_notice(
  take state: State,
  piece: PieceId,
  late: LateArrival,
) -> ProofOnly<Bool> {
  proved require is_fixed(state.audit, piece) and not state.ledger.open.has(piece)

  claim result

  match late {
    :result(check, faults) => state.apply(:result(check, faults))
    :edition(url, page) => if state.audit.pages.get(url) is some(known)
        and page.edition <= known.edition {
      state.apply(:page(url, page))
    }
  }

  is_quiet = state.due_notices()
    .all(notice => notice.subject is :finding(finding) and finding.piece != piece)
  proof_only(is_quiet and is_fixed(state.audit, piece) and not state.ledger.open.has(piece))
}

// Once a source has been called gone, no result and no copy of an old edition makes it known again,
// or stops it from counting as mended, so the same holds for the next.
pub fn late_arrivals_reopen_no_source(
  take state: Audit,
  traces: Traces,
  gone: Origin,
  late: LateArrival,
) -> ProofOnly<Bool> {
  proved require is_mended(state, traces, gone.id, gone.element)

  // A fault is only traced to an element that its piece holds. origins.tests tries that.
  proved require every piece: PieceId, fault: Fault {
    if leads_to(traces, piece, fault, gone.id) { may_hold(traces, piece, gone.element) }
  }

  claim result

  match late {
    :result(check, faults) => state.record(check, faults)
    :edition(url, page) => if state.pages.get(url) is some(known)
        and page.edition <= known.edition {
      state.publish(url, page)
    }
  }

  proof_only(is_mended(state, traces, gone.id, gone.element))
}
