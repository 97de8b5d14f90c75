// Gathers the known faults by their piece. sources.stet does the same by their element.
import json { Json }
import ./audit { Audit, Check }
import ./editions { Fault }
import ./pieces { Piece, PieceId }

// `pages` has the affected pages' URLs, with the busiest first.
pub data Finding is Json {
  piece: PieceId,
  name: Text,
  faults: List<Fault> = [],
  pages: List<Text> = [],
}

spec fn affects(state: Audit, piece: PieceId, url: Text) -> Bool {
  state.pages.get(url) is some(page) and state.is_affected(page, piece)
}

spec fn is_page_fault(state: Audit, piece: PieceId, url: Text, fault: Fault) -> Bool {
  state.pages.get(url) is some(page) and page.pieces.get(piece) is some(own) and own.has(fault)
}

spec fn is_checker_fault(state: Audit, piece: PieceId, checker: Text, fault: Fault) -> Bool {
  state.results.get(Check { checker, piece }) is some(found) and found.has(fault)
}

// The finding has exactly the pages that its piece affects, and the faults that were found in it.
pub spec fn is_accurate(state: Audit, finding: Finding) -> Bool {
  piece = finding.piece
  (every url: Text { finding.pages.has(url) == affects(state, piece, url) })
    and every fault: Fault {
      finding.faults.has(fault)
        == ((any url, _ in state.pages { is_page_fault(state, piece, url, fault) })
          or any checker in state.checkers { is_checker_fault(state, piece, checker, fault) })
    }
}

// No page has the piece, or every checker has answered for it and it's faulty on no page.
pub spec fn is_fixed(state: Audit, piece: PieceId) -> Bool {
  not state.is_published(piece) or (state.is_checked(piece) and not state.is_faulty(piece))
}

// The findings to open, and those to call gone.
pub data Changes { opened: Set<PieceId>, gone: Set<PieceId> }

// `open` has the pieces whose findings are open.
pub fn changes(state: Audit, open: Set<PieceId>) -> Changes {
  // Each faulty piece gets a finding, unless it has one.
  claim every piece: PieceId {
    result.opened.has(piece) == (state.is_faulty(piece) and not open.has(piece))
  }

  // If one went any sooner, a result that was still on its way could reopen it.
  claim every piece: PieceId {
    result.gone.has(piece) == (open.has(piece) and is_fixed(state, piece))
  }

  faulty = state.faulty_pieces()
  published = state.published_pieces()
  var gone = open.difference(faulty)
  gone.retain(piece => not published.has(piece) or state.is_checked(piece))
  Changes { opened: faulty.difference(open), gone }
}

// Returns a finding for each of the `faulty` pieces, with those on the busiest pages first.
pub fn describe(state: Audit, catalog: Map<PieceId, Piece>, faulty: Set<PieceId>) -> List<Finding> {
  claim every piece in faulty {
    if state.is_faulty(piece) {
      any finding in result { finding.piece == piece }
    }
  }

  claim every finding in result { faulty.has(finding.piece) and is_accurate(state, finding) }
  claim result.all_distinct(finding => finding.piece)

  if faulty.is_empty() { return [] }

  reaches = reaches_of(state, faulty)
  found = reaches.map((piece, reach) => Finding {
    piece,
    name: catalog[piece].name,
    faults: all_faults(state, piece, reach.faults),
    pages: reach.pages,
  })

  prove every piece in faulty {
    if state.is_faulty(piece) { reaches.has(piece) }
  }

  prove every piece, _ in reaches {
    any finding in found { finding.piece == piece }
  }

  found
}

// The pages that a piece affects, and the faults that the whole-page checks found in it there.
data Reach { pages: List<Text> = [], faults: Set<Fault> = Set() }

spec fn lists_page(reaches: Map<PieceId, Reach>, piece: PieceId, url: Text) -> Bool {
  reaches.get(piece) is some(reach) and reach.pages.has(url)
}

spec fn lists_fault(reaches: Map<PieceId, Reach>, piece: PieceId, fault: Fault) -> Bool {
  reaches.get(piece) is some(reach) and reach.faults.has(fault)
}

fn reaches_of(state: Audit, faulty: Set<PieceId>) -> Map<PieceId, Reach> {
  claim every piece, _ in result { faulty.has(piece) }
  claim every piece in faulty {
    every url: Text { lists_page(result, piece, url) == affects(state, piece, url) }
  }

  claim every piece in faulty {
    every fault: Fault {
      lists_fault(result, piece, fault)
        == any url, _ in state.pages { is_page_fault(state, piece, url, fault) }
    }
  }

  var reaches = Map<PieceId, Reach>()
  urls = busiest_first(state)
  for at, url in urls {
    invariant every piece, _ in reaches { faulty.has(piece) }
    invariant every piece in faulty {
      every done: Text {
        lists_page(reaches, piece, done) == (urls[..at].has(done) and affects(state, piece, done))
      }
    }

    invariant every piece in faulty {
      every fault: Fault {
        lists_fault(reaches, piece, fault)
          == any done in urls[..at] { is_page_fault(state, piece, done, fault) }
      }
    }

    add_page(edit reaches, state, faulty, url)
  }

  reaches
}

fn busiest_first(state: Audit) -> List<Text> {
  claim every url: Text { result.has(url) == state.pages.has(url) }

  state.pages.map((url, page) => (-page.visits, url)).sorted().map(((_, url)) => url)
}

fn add_page(edit reaches: Map<PieceId, Reach>, state: Audit, faulty: Set<PieceId>, url: Text) {
  claim every piece, _ in reaches { faulty.has(piece) or (old reaches).has(piece) }
  claim every piece in faulty {
    every listed: Text {
      lists_page(reaches, piece, listed)
        == (lists_page(old reaches, piece, listed)
          or (listed == url and affects(state, piece, url)))
    }
  }

  claim every piece in faulty {
    every fault: Fault {
      lists_fault(reaches, piece, fault)
        == (lists_fault(old reaches, piece, fault) or is_page_fault(state, piece, url, fault))
    }
  }

  page = state.pages[url]
  for piece, faults in page.pieces {
    invariant every id, _ in reaches { faulty.has(id) or (old reaches).has(id) }
    invariant every id in faulty {
      every listed: Text {
        lists_page(reaches, id, listed)
          == (lists_page(old reaches, id, listed)
            or (listed == url and not _rest.has(id) and affects(state, id, url)))
      }
    }

    invariant every id in faulty {
      every fault: Fault {
        lists_fault(reaches, id, fault)
          == (lists_fault(old reaches, id, fault)
            or (not _rest.has(id) and is_page_fault(state, id, url, fault)))
      }
    }

    if not faulty.has(piece) or not state.is_affected(page, piece) { continue }
    edit reach = reaches.get_or_insert(piece, Reach {})
    reach.pages.push(url)
    reach.faults.extend(faults)
  }
}

fn all_faults(state: Audit, piece: PieceId, page_faults: Set<Fault>) -> List<Fault> {
  claim every fault: Fault {
    result.has(fault)
      == (page_faults.has(fault)
        or any checker in state.checkers { is_checker_fault(state, piece, checker, fault) })
  }

  var faults = copy page_faults
  for at, checker in state.checkers {
    invariant every fault: Fault {
      faults.has(fault)
        == (page_faults.has(fault)
          or any done in state.checkers[..at] { is_checker_fault(state, piece, done, fault) })
    }

    faults.extend(state.results.get(Check { checker, piece }) else continue)
  }

  faults.keys()
}
