// Gathers the known faults by their source, which is one rule broken by one element.
import bytes { Bytes }
import json { Json }
import ./audit { Audit, Check }
import ./editions { Fault }
import ./origins { Digest, Origin, SourceId }
import ./pieces { Piece, PieceId }
import ./review
import ./traces { Traces }

// `pages` has the affected pages' URLs, with the busiest first.
pub data Source is Json {
  id: SourceId,
  rule: Text,
  name: Text,
  messages: List<Text> = [],
  visits: Int = 0,
  pieces: List<PieceId> = [],
  pages: List<Text> = [],
}

// Names are saved as short hashes, and `pieces` has the same one as `name`.
pub Source is Bytes { pieces as "piece_ids" }

// Faults that were found in a piece, and the pages that have them.
data Report { piece: Str, faults: [Fault], pages: List<Str> }

fn reports_in(state: Audit) -> List<Report> {
  var reports = List<Report>(), pages_by_piece = Map<Str, List<Str>>()
  for url, page in state.pages {
    for piece, faults in page.pieces {
      if not faults.is_empty() { reports.push(Report { piece, faults, pages: [url] }) }
      pages_by_piece.get_or_insert(piece, []).push(url)
    }
  }

  for piece, pages in pages_by_piece {
    for checker in state.checkers {
      faults = state.results.get(Check { checker, piece }) else continue
      if not faults.is_empty() { reports.push(Report { piece, faults, pages }) }
    }
  }

  reports
}

// Returns the sources of all the known faults, each with its element.
pub fn find(
  state: Audit,
  catalog: Map<PieceId, Piece>,
  edit traces: Traces,
) -> Map<SourceId, Digest> {
  reports = reports_in(state)
  for report in reports { traces.trace(catalog, report.piece, report.faults) }

  var found = Map<SourceId, Digest>()
  for report in reports {
    for fault in report.faults {
      origin = origin_of(traces, report, fault)
      found[origin.id] = origin.element
    }
  }

  found
}

// Of some sources that no page has, returns those that no result still to come could bring back.
pub fn mended(
  state: Audit,
  catalog: Map<PieceId, Piece>,
  edit traces: Traces,
  absent: Map<SourceId, Origin>,
) -> List<SourceId> {
  if absent.is_empty() { return [] }

  var awaiting = review.published_pieces(state)
  awaiting.retain(piece => not state.is_checked(piece))
  held = traces.held_by(catalog, awaiting, Set.of(absent.map((_, origin) => origin.element)))
  absent.filter((_, origin) => not held.has(origin.element)).keys().sorted()
}

fn origin_of(traces: Traces, report: Report, fault: Fault) -> read Origin {
  from traces

  traces.origin(report.piece, fault) else panic("every known fault has been traced")
}

// Where a source's faults are, and what's said of them.
data Reach {
  origin: read Origin,
  messages: Set<Str> = Set(),
  pieces: Set<Str> = Set(),
  pages: Set<Str> = Set(),
}

// Describes some of the sources that `find` returned, with the most visited first.
pub fn describe(state: Audit, traces: Traces, wanted: Set<SourceId>) -> List<Source> {
  if wanted.is_empty() { return [] }

  var reaches = Map<SourceId, Reach>()
  for report in reports_in(state) {
    for fault in report.faults {
      origin = origin_of(traces, report, fault)
      if not wanted.has(origin.id) { continue }
      edit reach = reaches.get_or_insert(origin.id, Reach { origin })
      if not fault.message.is_empty() { reach.messages.add(fault.message) }
      reach.pieces.add(report.piece)
      reach.pages.extend(report.pages)
    }
  }

  var found = reaches.map((_, reach) => reach.source(state))
  found.sort_by(source => (-source.visits, -source.pages.size, source.id[..]))
  found
}

fn Reach.source(self, state: Audit) -> Source {
  ranked = @pages.map(url => (-state.pages[url].visits, url)).sorted()
  var visits = 0
  for (negated, _) in ranked { visits = visits.saturating_add(-negated) }

  Source {
    id: @origin.id,
    rule: @origin.rule,
    name: @origin.name,
    messages: @messages.keys().sorted().map(message => copy message),
    visits,
    pieces: @pieces.keys().sorted().map(piece => copy piece),
    pages: ranked.map(((_, url)) => copy url),
  }
}
