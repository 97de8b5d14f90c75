// Lists the faults that are known now, with the pages that have each.
import ./audit { Audit, Check }
import ./faults { Fault }
import ./pieces { PieceId }

// The whole-page checks found the fault in the piece on that page, or a checker found it in the
// piece.
pub spec fn has_fault(audit: Audit, url: Str, piece: Str, fault: Fault) -> Bool {
  audit.pages.get(url) is some(page)
    and page.pieces.get(piece) is some(own)
    and (own.has(fault) or any checker in audit.checkers {
      audit.results.get(Check { checker, piece }) is some(found) and found.has(fault)
    })
}

// Faults that one checker or the whole-page checks found in a piece, and the pages that have them.
pub data Sighting { piece: Str, faults: [Fault], pages: List<Str> }

spec fn is_true(audit: Audit, sighting: Sighting) -> Bool {
  sighting.pages.size > 0 and every url in sighting.pages {
    every fault in sighting.faults { has_fault(audit, url, sighting.piece, fault) }
  }
}

spec fn is_sighted(sightings: [Sighting], url: Str, piece: Str, fault: Fault) -> Bool {
  any sighting in sightings {
    sighting.piece == piece and sighting.faults.has(fault) and sighting.pages.has(url)
  }
}

pub spec fn are_all_sightings(audit: Audit, sightings: [Sighting]) -> Bool {
  (every sighting in sightings { is_true(audit, sighting) })
    and every url: Text, piece: PieceId, fault: Fault {
      if has_fault(audit, url, piece, fault) { is_sighted(sightings, url, piece, fault) }
    }
}

pub fn sightings_in(audit: Audit) -> List<Sighting> {
  claim are_all_sightings(audit, result)

  whole_page_sightings(audit) + checker_sightings(audit)
}

fn whole_page_sightings(audit: Audit) -> List<Sighting> {
  claim every sighting in result { is_true(audit, sighting) }
  claim every url, page in audit.pages {
    every piece, faults in page.pieces {
      every fault in faults { is_sighted(result, url, piece, fault) }
    }
  }

  var sightings = List<Sighting>()
  for url, page in audit.pages {
    for piece, faults in page.pieces {
      if not faults.is_empty() { sightings.push(Sighting { piece, faults, pages: [url] }) }
    }
  }

  sightings
}

spec fn has_sighting(
  sightings: [Sighting],
  audit: Audit,
  checker: Text,
  piece: Str,
  pages: [Str],
) -> Bool {
  if audit.results.get(Check { checker, piece }) is some(faults) and faults.size > 0 {
    any sighting in sightings {
      sighting.piece == piece and sighting.faults == faults and sighting.pages == pages
    }
  }
}

fn checker_sightings(audit: Audit) -> List<Sighting> {
  claim every sighting in result { is_true(audit, sighting) }
  claim every url, page in audit.pages {
    every piece, _ in page.pieces {
      every checker in audit.checkers {
        if audit.results.get(Check { checker, piece }) is some(faults) {
          every fault in faults { is_sighted(result, url, piece, fault) }
        }
      }
    }
  }

  var sightings = List<Sighting>()
  by_piece = pages_by_piece(audit)
  for piece, pages in by_piece {
    invariant every done, urls in by_piece {
      _rest.has(done)
        or every checker in audit.checkers { has_sighting(sightings, audit, checker, done, urls) }
    }

    spec before = sightings
    for at, checker in audit.checkers {
      invariant every sighting in before { sightings.has(sighting) }
      invariant every done in audit.checkers[..at] {
        has_sighting(sightings, audit, done, piece, pages)
      }

      faults = audit.results.get(Check { checker, piece }) else continue
      if not faults.is_empty() { sightings.push(Sighting { piece, faults, pages }) }
    }
  }

  sightings
}

fn pages_by_piece(audit: Audit) -> Map<Str, List<Str>> {
  claim every piece, urls in result {
    urls.size > 0 and every url in urls {
      audit.pages.get(url) is some(page) and page.pieces.has(piece)
    }
  }

  claim every url, page in audit.pages {
    every piece, _ in page.pieces { result.get(piece) is some(urls) and urls.has(url) }
  }

  var found = Map<Str, List<Str>>()
  for url, page in audit.pages {
    for piece, _ in page.pieces { found.get_or_insert(piece, []).push(url) }
  }

  found
}
