// Gathers the known faults by their source, which is one rule broken by one element.
part proofs/sources

import bytes { Bytes }
import json { Json }
import ./audit { Audit, Check }
import ./faults { Fault }
import ./known_faults { Sighting, are_all_sightings, has_fault, sightings_in }
import ./origins { Digest, Origin, SourceId }
import ./pieces { Piece, PieceId }
import ./traces { Traces, is_traced, leads_to, may_hold }

// What the team is shown of an `Origin`, with all that's known of its faults now. `pages` has the
// affected pages' URLs, with the busiest first.
pub data Source is Json {
  id: SourceId,
  rule: Text,
  name: Text,
  messages: List<Text> = [],
  visits: Int = 0,
  pieces: List<PieceId> = [],
  pages: List<Text> = [],
}

// Names are saved as short hashes, and `pieces` has the same one as `name`.
pub Source is Bytes { pieces as "piece_ids" }

spec fn all_are_traced(audit: Audit, traces: Traces) -> Bool {
  every url: Text, piece: PieceId, fault: Fault {
    if has_fault(audit, url, piece, fault) { is_traced(traces, piece, fault) }
  }
}

pub spec fn shows_on(audit: Audit, traces: Traces, id: Str, url: Str) -> Bool {
  any piece: PieceId, fault: Fault {
    has_fault(audit, url, piece, fault) and leads_to(traces, piece, fault, id)
  }
}

pub spec fn is_known(audit: Audit, traces: Traces, id: Str) -> Bool {
  any url: Text { shows_on(audit, traces, id, url) }
}

// Returns every source that's known, with the most visited first.
pub fn list(audit: Audit, catalog: Map<PieceId, Piece>, edit traces: Traces) -> List<Source> {
  // Every known fault belongs to exactly one source, which lists exactly the pages that have it.
  claim every url: Text, piece: PieceId, fault: Fault {
    if has_fault(audit, url, piece, fault) {
      any source in result {
        leads_to(traces, piece, fault, source.id) and source.pages.has(url)
      }
    }
  } by {
    if has_fault(audit, url, piece, fault) and traces.origin(piece, fault) is some(origin) {
      prove shows_on(audit, traces, origin.id, url)
      prove is_known(audit, traces, origin.id)
      prove any source in result { source.id == origin.id }
    }
  }

  claim result.all_distinct(source => source.id)
  claim every source in result {
    is_known(audit, traces, source.id) and lists_its_pages(audit, traces, source)
  }

  known = find(audit, catalog, edit traces)
  describe(audit, traces, Set.of(known.keys()))
}

spec fn mentions(traces: Traces, sighting: Sighting, id: Str) -> Bool {
  any fault in sighting.faults { leads_to(traces, sighting.piece, fault, id) }
}

spec fn reaches_page(sightings: [Sighting], traces: Traces, id: Str, url: Str) -> Bool {
  any sighting in sightings { mentions(traces, sighting, id) and sighting.pages.has(url) }
}

// Returns the sources of all the known faults, each with its element.
fn find(audit: Audit, catalog: Map<PieceId, Piece>, edit traces: Traces) -> Map<SourceId, Digest> {
  // Every known fault has a source.
  claim all_are_traced(audit, traces)
  claim every id: SourceId { result.has(id) == is_known(audit, traces, id) } by {
    sightings_stand_for_faults(audit, sightings_in(audit), traces, id)
  }

  sightings = sightings_in(audit)
  traces.trace_all(catalog, sightings)

  var found = Map<SourceId, Digest>()
  for at, sighting in sightings {
    invariant every id: SourceId {
      found.has(id) == any done in sightings[..at] { mentions(traces, done, id) }
    }

    spec before = found
    for index, fault in sighting.faults {
      invariant every id: SourceId {
        found.has(id)
          == (before.has(id)
            or any done in sighting.faults[..index] { leads_to(traces, sighting.piece, done, id) })
      }

      origin = origin_of(traces, sighting, fault)
      found[origin.id] = origin.element
    }
  }

  found
}

fn origin_of(traces: Traces, sighting: Sighting, fault: Fault) -> read Origin {
  from traces

  claim every id: SourceId {
    leads_to(traces, sighting.piece, fault, id) == (id == result.id)
  }

  traces.origin(sighting.piece, fault) else panic("every known fault has been traced")
}

// A published piece that still awaits a checker holds the element.
pub spec fn is_awaited(audit: Audit, traces: Traces, element: Digest) -> Bool {
  any piece: PieceId {
    awaits_checker(audit, piece) and may_hold(traces, piece, element)
  }
}

spec fn awaits_checker(audit: Audit, piece: PieceId) -> Bool {
  audit.is_published(piece)
    and any checker in audit.checkers { not audit.results.has(Check { checker, piece }) }
}

pub spec fn is_mended(audit: Audit, traces: Traces, id: Str, element: Digest) -> Bool {
  not is_known(audit, traces, id) and not is_awaited(audit, traces, element)
}

// The sources to open, with the most visited first, and those to call gone, in order of id.
pub data Changes { opened: List<(Source, Digest)>, gone: List<SourceId> }

// `open` has the sources that are open.
pub fn changes(
  audit: Audit,
  catalog: Map<PieceId, Piece>,
  edit traces: Traces,
  open: Map<SourceId, Origin>,
) -> Changes {
  // Each known fault has a source, which is opened unless it's open.
  claim all_are_traced(audit, traces)
  claim every id: SourceId {
    result.opened.any(((source, _)) => source.id == id)
      == (is_known(audit, traces, id) and not open.has(id))
  }

  claim every opened in result.opened { lists_its_pages(audit, traces, opened.0) }

  // If one went any sooner, a result that was still on its way could reopen it.
  claim every id: SourceId {
    result.gone.has(id)
      == (open.get(id) is some(origin) and is_mended(audit, traces, id, origin.element))
  }

  claim result.opened.all_distinct(opened => opened.0.id) and result.gone.all_distinct(id => id)

  traces.forget_unneeded(audit, catalog)
  known = find(audit, catalog, edit traces)
  gone = unawaited(audit, catalog, edit traces, open.filter((id, _) => not known.has(id)))
  untold = Set.of(known.filter((id, _) => not open.has(id)).keys())
  opened = describe(audit, traces, untold).map(source => (source, known[source.id]))
  Changes { opened, gone }
}

fn unawaited(
  audit: Audit,
  catalog: Map<PieceId, Piece>,
  edit traces: Traces,
  absent: Map<SourceId, Origin>,
) -> List<SourceId> {
  claim every id: SourceId {
    result.has(id)
      == (absent.get(id) is some(origin) and not is_awaited(audit, traces, origin.element))
  }

  claim result.all_distinct(id => id)
  claim all_are_traced(audit, traces) == all_are_traced(audit, old traces)
  claim every id: SourceId {
    is_known(audit, traces, id) == is_known(audit, old traces, id)
  }

  // Most reviews end here, so the unchecked pieces aren't read.
  if absent.is_empty() { return [] }

  var awaiting = audit.published_pieces()
  awaiting.retain(piece => not audit.is_checked(piece))
  held = traces.held_by(catalog, awaiting, Set.of(absent.map((_, origin) => origin.element)))
  prove every piece: PieceId { awaiting.has(piece) == awaits_checker(audit, piece) }

  prove every _, origin in absent {
    held.has(origin.element) == is_awaited(audit, traces, origin.element)
  }

  absent.filter((_, origin) => not held.has(origin.element)).keys().sorted()
}

// Where a source's faults are, and what's said of them.
data Reach {
  origin: read Origin,
  messages: Set<Str> = Set(),
  pieces: Set<Str> = Set(),
  pages: Set<Str> = Set(),
}

// The source lists exactly the pages that have one of its faults, each once.
pub spec fn lists_its_pages(audit: Audit, traces: Traces, source: Source) -> Bool {
  source.pages.all_distinct(url => url) and every url: Text {
    source.pages.has(url) == shows_on(audit, traces, source.id, url)
  }
}

// Describes some of the sources that `find` returned, with the most visited first.
fn describe(audit: Audit, traces: Traces, wanted: Set<SourceId>) -> List<Source> {
  claim every id in wanted {
    if is_known(audit, traces, id) {
      any source in result { source.id == id }
    }
  }

  claim every source in result {
    wanted.has(source.id) and lists_its_pages(audit, traces, source)
  }

  claim result.all_distinct(source => source.id)

  if wanted.is_empty() { return [] }

  sightings = sightings_in(audit)
  var reaches = Map<SourceId, Reach>()
  for at, sighting in sightings {
    invariant every id, reach in reaches { wanted.has(id) and reach.origin.id == id }
    invariant every id in wanted {
      every url: Text {
        lists_page(reaches, id, url) == reaches_page(sightings[..at], traces, id, url)
      }
    }

    add_sighting(edit reaches, traces, wanted, sighting)
  }

  prove every id in wanted {
    every url: Text {
      lists_page(reaches, id, url) == shows_on(audit, traces, id, url)
    }
  } by {
    sightings_stand_for_faults(audit, sightings, traces, id)
  }

  var found = reaches.map((_, reach) => reach.source(audit))
  found.sort_by(source => (-source.visits, -source.pages.size, source.id[..]))
  found
}

spec fn lists_page(reaches: Map<SourceId, Reach>, id: Str, url: Str) -> Bool {
  reaches.get(id) is some(reach) and reach.pages.has(url)
}

fn add_sighting(
  edit reaches: Map<SourceId, Reach>,
  traces: Traces,
  wanted: Set<SourceId>,
  sighting: Sighting,
) {
  from traces, sighting

  proved require every id, reach in reaches { wanted.has(id) and reach.origin.id == id }

  claim every id, reach in reaches { wanted.has(id) and reach.origin.id == id }
  claim every id in wanted {
    every url: Text {
      lists_page(reaches, id, url)
        == (lists_page(old reaches, id, url)
          or (mentions(traces, sighting, id) and sighting.pages.has(url)))
    }
  }

  for at, fault in sighting.faults {
    invariant every id, reach in reaches { wanted.has(id) and reach.origin.id == id }
    invariant every id in wanted {
      every url: Text {
        lists_page(reaches, id, url)
          == (lists_page(old reaches, id, url)
            or (sighting.pages.has(url)
              and any done in sighting.faults[..at] { leads_to(traces, sighting.piece, done, id) }))
      }
    }

    origin = origin_of(traces, sighting, fault)
    if not wanted.has(origin.id) { continue }
    edit reach = reaches.get_or_insert(origin.id, Reach { origin })
    if not fault.message.is_empty() { reach.messages.add(fault.message) }
    reach.pieces.add(sighting.piece)
    reach.pages.extend(sighting.pages)
  }
}

fn Reach.source(self, audit: Audit) -> Source {
  claim result.id == @origin.id and result.pages.all_distinct(url => url)
  claim every url: Text { result.pages.has(url) == @pages.has(url) }

  ranked = @pages.map(url => (-audit.pages[url].visits, url)).sorted()
  var visits = 0
  for (negated, _) in ranked { visits = visits.saturating_add(-negated) }

  Source {
    id: @origin.id,
    rule: @origin.rule,
    name: @origin.name,
    messages: @messages.keys().sorted().map(message => copy message),
    visits,
    pieces: @pieces.keys().sorted().map(piece => copy piece),
    pages: ranked.map(((_, url)) => copy url),
  }
}
