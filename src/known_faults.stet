// Lists the faults that are known now, with the pages that have each.
import ./audit { Audit, Check }
import ./editions { Fault }
import ./pieces { PieceId }

// The whole-page checks found the fault in the piece on that page, or a checker found it in the
// piece.
pub spec fn has_fault(audit: Audit, url: Str, piece: Str, fault: Fault) -> Bool {
  audit.pages.get(url) is some(page)
    and page.pieces.get(piece) is some(own)
    and (own.has(fault) or any checker in audit.checkers {
      audit.results.get(Check { checker, piece }) is some(found) and found.has(fault)
    })
}

// Faults that were found in a piece, and the pages that have them.
pub data Report { piece: Str, faults: [Fault], pages: List<Str> }

spec fn is_true(audit: Audit, report: Report) -> Bool {
  report.pages.size > 0 and every url in report.pages {
    every fault in report.faults { has_fault(audit, url, report.piece, fault) }
  }
}

spec fn is_reported(reports: [Report], url: Str, piece: Str, fault: Fault) -> Bool {
  any report in reports {
    report.piece == piece and report.faults.has(fault) and report.pages.has(url)
  }
}

pub spec fn are_all_reports(audit: Audit, reports: [Report]) -> Bool {
  (every report in reports { is_true(audit, report) })
    and every url: Text, piece: PieceId, fault: Fault {
      if has_fault(audit, url, piece, fault) { is_reported(reports, url, piece, fault) }
    }
}

pub fn reports_in(audit: Audit) -> List<Report> {
  claim are_all_reports(audit, result)

  whole_page_reports(audit) + checker_reports(audit)
}

fn whole_page_reports(audit: Audit) -> List<Report> {
  claim every report in result { is_true(audit, report) }
  claim every url, page in audit.pages {
    every piece, faults in page.pieces {
      every fault in faults { is_reported(result, url, piece, fault) }
    }
  }

  var reports = List<Report>()
  for url, page in audit.pages {
    for piece, faults in page.pieces {
      if not faults.is_empty() { reports.push(Report { piece, faults, pages: [url] }) }
    }
  }

  reports
}

spec fn has_report(
  reports: [Report],
  audit: Audit,
  checker: Text,
  piece: Str,
  pages: [Str],
) -> Bool {
  if audit.results.get(Check { checker, piece }) is some(faults) and faults.size > 0 {
    any report in reports {
      report.piece == piece and report.faults == faults and report.pages == pages
    }
  }
}

fn checker_reports(audit: Audit) -> List<Report> {
  claim every report in result { is_true(audit, report) }
  claim every url, page in audit.pages {
    every piece, _ in page.pieces {
      every checker in audit.checkers {
        if audit.results.get(Check { checker, piece }) is some(faults) {
          every fault in faults { is_reported(result, url, piece, fault) }
        }
      }
    }
  }

  var reports = List<Report>()
  by_piece = pages_by_piece(audit)
  for piece, pages in by_piece {
    invariant every done, urls in by_piece {
      _rest.has(done)
        or every checker in audit.checkers { has_report(reports, audit, checker, done, urls) }
    }

    spec before = reports
    for at, checker in audit.checkers {
      invariant every report in before { reports.has(report) }
      invariant every done in audit.checkers[..at] {
        has_report(reports, audit, done, piece, pages)
      }

      faults = audit.results.get(Check { checker, piece }) else continue
      if not faults.is_empty() { reports.push(Report { piece, faults, pages }) }
    }
  }

  reports
}

fn pages_by_piece(audit: Audit) -> Map<Str, List<Str>> {
  claim every piece, urls in result {
    urls.size > 0 and every url in urls {
      audit.pages.get(url) is some(page) and page.pieces.has(piece)
    }
  }

  claim every url, page in audit.pages {
    every piece, _ in page.pieces { result.get(piece) is some(urls) and urls.has(url) }
  }

  var found = Map<Str, List<Str>>()
  for url, page in audit.pages {
    for piece, _ in page.pieces { found.get_or_insert(piece, []).push(url) }
  }

  found
}
