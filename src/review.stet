// Decides which findings to open, and which to call gone.
import ./audit { Audit }
import ./pieces { PieceId }

pub data Review { opened: Set<PieceId>, gone: Set<PieceId> }

pub spec fn is_published(state: Audit, piece: PieceId) -> Bool {
  any _, page in state.pages { page.pieces.has(piece) }
}

pub spec fn is_faulty(state: Audit, piece: PieceId) -> Bool {
  any _, page in state.pages { page.pieces.has(piece) and state.is_affected(page, piece) }
}

// `open` has the pieces whose findings are open.
pub fn Review.of(state: Audit, open: Set<PieceId>) -> Review {
  // Each faulty piece gets a finding, unless it has one.
  claim every piece: PieceId {
    result.opened.has(piece) == (is_faulty(state, piece) and not open.has(piece))
  }

  // A finding is gone when no page has its piece, or when that's been checked and is faulty on
  // none. If it went any sooner, a result that was still on its way could reopen it.
  claim every piece: PieceId {
    result.gone.has(piece)
      == (open.has(piece)
        and (not is_published(state, piece)
          or (state.is_checked(piece) and not is_faulty(state, piece))))
  }

  faulty = faulty_pieces(state)
  published = published_pieces(state)
  var gone = open.difference(faulty)
  gone.retain(piece => not published.has(piece) or state.is_checked(piece))
  Review { opened: faulty.difference(open), gone }
}

pub fn published_pieces(state: Audit) -> Set<PieceId> {
  claim every piece: PieceId { result.has(piece) == is_published(state, piece) }

  var found = Set<PieceId>()
  for _, page in state.pages {
    for piece, _ in page.pieces { found.add(piece) }
  }

  found
}

pub fn faulty_pieces(state: Audit) -> Set<PieceId> {
  claim every piece: PieceId { result.has(piece) == is_faulty(state, piece) }

  var found = Set<PieceId>()
  for _, page in state.pages {
    for piece, _ in page.pieces {
      if state.is_affected(page, piece) { found.add(piece) }
    }
  }

  found
}
