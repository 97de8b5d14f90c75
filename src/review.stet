// Decides which findings to open, and which to call gone.
import ./audit { Audit, Check }
import ./editions { Fault, Page }
import ./pieces { PieceId }

pub data Review { opened: Set<PieceId>, gone: Set<PieceId> }

pub spec fn is_published(state: Audit, piece: PieceId) -> Bool {
  any _, page in state.pages { page.pieces.has(piece) }
}

pub spec fn is_faulty(state: Audit, piece: PieceId) -> Bool {
  any _, page in state.pages { page.pieces.has(piece) and state.is_affected(page, piece) }
}

// `open` has the pieces whose findings are open.
pub fn Review.of(state: Audit, open: Set<PieceId>) -> Review {
  // Each faulty piece gets a finding, unless it has one.
  claim every piece: PieceId {
    result.opened.has(piece) == (is_faulty(state, piece) and not open.has(piece))
  }

  // A finding is gone when no page has its piece, or when that's been checked and is faulty on
  // none. If it went any sooner, a result that was still on its way could reopen it.
  claim every piece: PieceId {
    result.gone.has(piece)
      == (open.has(piece)
        and (not is_published(state, piece)
          or (state.is_checked(piece) and not is_faulty(state, piece))))
  }

  faulty = faulty_pieces(state)
  published = published_pieces(state)
  var gone = open.difference(faulty)
  gone.retain(piece => not published.has(piece) or state.is_checked(piece))
  Review { opened: faulty.difference(open), gone }
}

pub fn published_pieces(state: Audit) -> Set<PieceId> {
  claim every piece: PieceId { result.has(piece) == is_published(state, piece) }

  var found = Set<PieceId>()
  for _, page in state.pages {
    for piece, _ in page.pieces { found.add(piece) }
  }

  found
}

pub fn faulty_pieces(state: Audit) -> Set<PieceId> {
  claim every piece: PieceId { result.has(piece) == is_faulty(state, piece) }

  var found = Set<PieceId>()
  for _, page in state.pages {
    for piece, _ in page.pieces {
      if state.is_affected(page, piece) { found.add(piece) }
    }
  }

  found
}

// Whatever results have come in, and whenever they came, a piece that only old editions had never
// gets a finding, and doesn't keep one.
pub proof fn old_editions_open_nothing(state: Audit, open: Set<PieceId>, piece: PieceId) {
  require every _, page in state.pages { not page.pieces.has(piece) }

  claim not Review.of(state, open).opened.has(piece)
  claim if open.has(piece) { Review.of(state, open).gone.has(piece) }
}

// Once a finding has been called gone, no result and no copy of an old edition opens it again, or
// even stops it from counting as gone, so the same holds for the next. Only the prover uses this.
pub fn late_arrivals_reopen_nothing(
  take state: Audit,
  open: Set<PieceId>,
  piece: PieceId,
  late: LateArrival,
) -> Bool {
  claim result

  if not Review.of(state, open).gone.has(piece) { return true }
  match late {
    :result(check, faults) => state.record(check, faults)
    :edition(url, page) => if state.pages.get(url) is some(known)
        and page.edition <= known.edition {
      state.publish(url, page)
    }
  }

  Review.of(state, open).gone.has(piece) and not Review.of(state, Set()).opened.has(piece)
}

pub type LateArrival = result(Check, List<Fault>) | edition(url: Text, Page)
