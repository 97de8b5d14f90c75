// Gathers the known faults by their piece. sources.stet does the same by their element.
import json { Json }
import ./audit { Audit, Check }
import ./faults { Fault }
import ./pieces { Piece, PieceId }

// `pages` has the affected pages' URLs, with the busiest first.
pub data Finding is Json {
  piece: PieceId,
  name: Text,
  faults: List<Fault> = [],
  pages: List<Text> = [],
}

spec fn affects(audit: Audit, piece: PieceId, url: Text) -> Bool {
  audit.pages.get(url) is some(page) and audit.is_affected(page, piece)
}

spec fn is_page_fault(audit: Audit, piece: PieceId, url: Text, fault: Fault) -> Bool {
  audit.pages.get(url) is some(page) and page.pieces.get(piece) is some(own) and own.has(fault)
}

spec fn is_checker_fault(audit: Audit, piece: PieceId, checker: Text, fault: Fault) -> Bool {
  audit.results.get(Check { checker, piece }) is some(found) and found.has(fault)
}

// The finding has exactly the pages that its piece affects, and the faults that were found in it.
pub spec fn is_accurate(audit: Audit, finding: Finding) -> Bool {
  piece = finding.piece
  (every url: Text { finding.pages.has(url) == affects(audit, piece, url) })
    and every fault: Fault {
      finding.faults.has(fault)
        == ((any url, _ in audit.pages { is_page_fault(audit, piece, url, fault) })
          or any checker in audit.checkers { is_checker_fault(audit, piece, checker, fault) })
    }
}

// No page has the piece, or every checker has answered for it and it's faulty on no page.
pub spec fn is_fixed(audit: Audit, piece: PieceId) -> Bool {
  not audit.is_published(piece) or (audit.is_checked(piece) and not audit.is_faulty(piece))
}

// The findings to open, and those to call gone.
pub data Changes { opened: Set<PieceId>, gone: Set<PieceId> }

// `open` has the pieces whose findings are open.
pub fn changes(audit: Audit, open: Set<PieceId>) -> Changes {
  // Each faulty piece gets a finding, unless it has one.
  claim every piece: PieceId {
    result.opened.has(piece) == (audit.is_faulty(piece) and not open.has(piece))
  }

  // If one went any sooner, a result that was still on its way could reopen it.
  claim every piece: PieceId {
    result.gone.has(piece) == (open.has(piece) and is_fixed(audit, piece))
  }

  faulty = audit.faulty_pieces()
  published = audit.published_pieces()
  var gone = open.difference(faulty)
  gone.retain(piece => not published.has(piece) or audit.is_checked(piece))
  Changes { opened: faulty.difference(open), gone }
}

// Returns a finding for each of the `faulty` pieces, with those on the busiest pages first.
pub fn describe(audit: Audit, catalog: Map<PieceId, Piece>, faulty: Set<PieceId>) -> List<Finding> {
  claim every piece in faulty {
    if audit.is_faulty(piece) {
      any finding in result { finding.piece == piece }
    }
  }

  claim every finding in result { faulty.has(finding.piece) and is_accurate(audit, finding) }
  claim result.all_distinct(finding => finding.piece)

  if faulty.is_empty() { return [] }

  reaches = reaches_of(audit, faulty)
  found = reaches.map((piece, reach) => Finding {
    piece,
    name: catalog[piece].name,
    faults: all_faults(audit, piece, reach.faults),
    pages: reach.pages,
  })

  prove every piece in faulty {
    if audit.is_faulty(piece) { reaches.has(piece) }
  }

  prove every piece, _ in reaches {
    any finding in found { finding.piece == piece }
  }

  found
}

// The pages that a piece affects, and the faults that the whole-page checks found in it there.
data Reach { pages: List<Text> = [], faults: Set<Fault> = Set() }

spec fn lists_page(reaches: Map<PieceId, Reach>, piece: PieceId, url: Text) -> Bool {
  reaches.get(piece) is some(reach) and reach.pages.has(url)
}

spec fn lists_fault(reaches: Map<PieceId, Reach>, piece: PieceId, fault: Fault) -> Bool {
  reaches.get(piece) is some(reach) and reach.faults.has(fault)
}

fn reaches_of(audit: Audit, faulty: Set<PieceId>) -> Map<PieceId, Reach> {
  claim every piece, _ in result { faulty.has(piece) }
  claim every piece in faulty {
    every url: Text { lists_page(result, piece, url) == affects(audit, piece, url) }
  }

  claim every piece in faulty {
    every fault: Fault {
      lists_fault(result, piece, fault)
        == any url, _ in audit.pages { is_page_fault(audit, piece, url, fault) }
    }
  }

  var reaches = Map<PieceId, Reach>()
  urls = busiest_first(audit)
  for at, url in urls {
    invariant every piece, _ in reaches { faulty.has(piece) }
    invariant every piece in faulty {
      every done: Text {
        lists_page(reaches, piece, done) == (urls[..at].has(done) and affects(audit, piece, done))
      }
    }

    invariant every piece in faulty {
      every fault: Fault {
        lists_fault(reaches, piece, fault)
          == any done in urls[..at] { is_page_fault(audit, piece, done, fault) }
      }
    }

    add_page(edit reaches, audit, faulty, url)
  }

  reaches
}

fn busiest_first(audit: Audit) -> List<Text> {
  claim every url: Text { result.has(url) == audit.pages.has(url) }

  audit.pages.map((url, page) => (-page.visits, url)).sorted().map(((_, url)) => url)
}

fn add_page(edit reaches: Map<PieceId, Reach>, audit: Audit, faulty: Set<PieceId>, url: Text) {
  claim every piece, _ in reaches { faulty.has(piece) or (old reaches).has(piece) }
  claim every piece in faulty {
    every listed: Text {
      lists_page(reaches, piece, listed)
        == (lists_page(old reaches, piece, listed)
          or (listed == url and affects(audit, piece, url)))
    }
  }

  claim every piece in faulty {
    every fault: Fault {
      lists_fault(reaches, piece, fault)
        == (lists_fault(old reaches, piece, fault) or is_page_fault(audit, piece, url, fault))
    }
  }

  page = audit.pages[url]
  for piece, faults in page.pieces {
    invariant every id, _ in reaches { faulty.has(id) or (old reaches).has(id) }
    invariant every id in faulty {
      every listed: Text {
        lists_page(reaches, id, listed)
          == (lists_page(old reaches, id, listed)
            or (listed == url and not _rest.has(id) and affects(audit, id, url)))
      }
    }

    invariant every id in faulty {
      every fault: Fault {
        lists_fault(reaches, id, fault)
          == (lists_fault(old reaches, id, fault)
            or (not _rest.has(id) and is_page_fault(audit, id, url, fault)))
      }
    }

    if not faulty.has(piece) or not audit.is_affected(page, piece) { continue }
    edit reach = reaches.get_or_insert(piece, Reach {})
    reach.pages.push(url)
    reach.faults.extend(faults)
  }
}

fn all_faults(audit: Audit, piece: PieceId, page_faults: Set<Fault>) -> List<Fault> {
  claim every fault: Fault {
    result.has(fault)
      == (page_faults.has(fault)
        or any checker in audit.checkers { is_checker_fault(audit, piece, checker, fault) })
  }

  var faults = copy page_faults
  for at, checker in audit.checkers {
    invariant every fault: Fault {
      faults.has(fault)
        == (page_faults.has(fault)
          or any done in audit.checkers[..at] { is_checker_fault(audit, piece, done, fault) })
    }

    faults.extend(audit.results.get(Check { checker, piece }) else continue)
  }

  faults.keys()
}
