// Remembers what has been read from pieces. The worker reviews every known fault each second or so,
// and reading thousands of pieces takes longer than that. A piece's id is the hash of its content,
// so nothing here goes out of date.
import ./audit { Audit }
import ./faults { Fault }
import ./known_faults { Sighting }
import ./origins { Digest, Origin }
import ./pieces { Piece, PieceId }

pub type Traces {
  by_piece: Map<PieceId, Map<Fault, Frozen<Origin>>> = Map(),
  elements: Map<PieceId, List<Digest>> = Map(),
}

pub fn Traces.new() -> Traces { Traces {} }

// Returns none if the fault hasn't been traced.
pub fn Traces.origin(self, piece: Str, fault: Fault) -> read Origin? {
  from self

  (try (try @by_piece.get(piece)).get(fault)).value
}

pub spec fn is_traced(traces: Traces, piece: Str, fault: Fault) -> Bool {
  traces.by_piece.get(piece) is some(traced) and traced.has(fault)
}

pub spec fn leads_to(traces: Traces, piece: Str, fault: Fault, id: Str) -> Bool {
  traces.by_piece.get(piece) is some(traced)
    and traced.get(fault) is some(origin)
    and origin.id == id
}

pub fn Traces.trace_all(edit self, catalog: Map<PieceId, Piece>, sightings: [Sighting]) {
  claim every sighting in sightings {
    every fault in sighting.faults { is_traced(self, sighting.piece, fault) }
  }

  for sighting in sightings { @trace(catalog, sighting.piece, sighting.faults) }
}

fn Traces.trace(edit self, catalog: Map<PieceId, Piece>, piece: Str, faults: [Fault]) {
  claim every fault in faults { is_traced(self, piece, fault) }
  claim every other: PieceId, fault: Fault {
    if is_traced(old self, other, fault) { is_traced(self, other, fault) }
  }

  edit traced = @by_piece.get_or_insert(piece, Map())
  if faults.all(fault => traced.has(fault)) { return }
  for at, origin in origins.trace(catalog[piece], faults) { traced[faults[at]] = origin }
}

// A piece that hasn't been read may hold anything.
pub spec fn may_hold(traces: Traces, piece: Str, element: Digest) -> Bool {
  if traces.elements.get(piece) is some(held) { held.has(element) } else { true }
}

// Returns those of the `wanted` elements that are in any of the pieces.
pub fn Traces.held_by(
  edit self,
  catalog: Map<PieceId, Piece>,
  pieces: Set<PieceId>,
  wanted: Set<Digest>,
) -> Set<Digest> {
  claim every element in wanted {
    result.has(element) == any piece in pieces { may_hold(self, piece, element) }
  }

  claim every piece in pieces { @elements.has(piece) }
  claim identical(@by_piece, old @by_piece)

  for piece in pieces {
    if not @elements.has(piece) { @elements[piece] = origins.elements_of(catalog[piece]) }
  }

  var held = Set<Digest>()
  for piece in pieces {
    invariant every element in wanted {
      held.has(element)
        == any done in pieces { not _rest.has(done) and may_hold(self, done, element) }
    }

    spec before = held
    for at, element in @elements[piece] {
      invariant every one in wanted {
        held.has(one) == (before.has(one) or @elements[piece][..at].has(one))
      }

      if wanted.has(element) { held.add(element) }
    }
  }

  held
}

// A piece's elements only matter until it has been checked.
pub fn Traces.forget_unneeded(edit self, audit: Audit, catalog: Map<PieceId, Piece>) {
  @by_piece.retain((piece, _) => catalog.has(piece))
  @elements.retain((piece, _) => catalog.has(piece) and not audit.is_checked(piece))
}
