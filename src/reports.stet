// The commands that show what a worker has found so far. Each prints lines of JSON.
import json { Json }
import ./audit { Audit, Verdict }
import ./findings
import ./journal
import ./pieces { PieceId }
import ./review

data PageStatus is Json {
  url: Text,
  edition: Int,
  verdict: Verdict,
  unchecked: List<PieceId>,
  faulty: List<PieceId>,
}

fn status_of(state: Audit, url: Str) -> PageStatus {
  page = state.pages[url]
  pieces = page.pieces.keys()
  PageStatus {
    url,
    edition: page.edition,
    verdict: state.verdict(page),
    unchecked: pieces.filter(piece => not state.is_checked(piece)),
    faulty: pieces.filter(piece => state.is_affected(page, piece)),
  }
}

pub fn print_status(folder: Path) {
  state = journal.read(folder)
  for url in state.audit.pages.keys().sorted() {
    Console.print(json.encode(status_of(state.audit, url)))
  }
}

pub fn print_findings(folder: Path) {
  state = journal.read(folder)
  faulty = review.faulty_pieces(state.audit)
  for finding in findings.describe(state.audit, state.catalog, faulty) {
    Console.print(json.encode(finding))
  }
}
