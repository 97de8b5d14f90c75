// The commands that show what a worker has found so far. Each prints lines of JSON.
import json { Json }
import ./accept_list
import ./audit { Audit, Verdict }
import ./false_alarms
import ./findings
import ./journal
import ./pieces { PieceId }
import ./sources
import ./traces { Traces }

data PageStatus is Json {
  url: Text,
  edition: Int,
  verdict: Verdict,
  // These two are for the newest edition that was read, if there is one.
  unchecked: List<PieceId> = [],
  faulty: List<PieceId> = [],
}

fn status_of(audit: Audit, url: Str) -> PageStatus {
  standing = audit.standing(url) else panic("a file has named the page")
  var status = PageStatus { url, edition: standing.edition, verdict: standing.verdict }
  if audit.pages.get(url) is some(page) {
    pieces = page.pieces.keys()
    status.unchecked = pieces.filter(piece => not audit.is_checked(piece))
    status.faulty = pieces.filter(piece => audit.is_affected(page, piece))
  }

  status
}

fn print_pages(audit: Audit) {
  urls = Set.of(audit.pages.keys() + audit.rejected.keys())
  for url in urls.keys().sorted() { Console.print(json.encode(status_of(audit, url))) }
}

pub fn print_status(folder: Path, accept_file: Path?) {
  // Accepting a fault changes nothing in the folder, or anywhere else.
  claim never uses files except [files.read]
  claim never uses programs

  file = accept_file else return print_pages(journal.read(folder).audit)
  accepted = accept_list.read(file)
  state = journal.read(folder)
  var traces = Traces.new()
  print_pages(false_alarms.leave_out(state.audit, state.catalog, edit traces, accepted))
}

pub fn print_findings(folder: Path) {
  state = journal.read(folder)
  faulty = state.audit.faulty_pieces()
  for finding in findings.describe(state.audit, state.catalog, faulty) {
    Console.print(json.encode(finding))
  }
}

pub fn print_sources(folder: Path) {
  state = journal.read(folder)
  var traces = Traces.new()
  for source in sources.list(state.audit, state.catalog, edit traces) {
    Console.print(json.encode(source))
  }
}
