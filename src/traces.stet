// Remembers what has been read from pieces. The worker reviews every known fault each second or so,
// and reading thousands of pieces takes longer than that. A piece's id is the hash of its content,
// so nothing here goes out of date.
import ./audit { Audit }
import ./editions { Fault }
import ./origins { Digest, Origin }
import ./pieces { Piece, PieceId }

pub type Traces {
  by_piece: Map<PieceId, Map<Fault, Frozen<Origin>>> = Map(),
  elements: Map<PieceId, List<Digest>> = Map(),
}

pub fn Traces.new() -> Traces { Traces {} }

// Returns none if the fault hasn't been traced.
pub fn Traces.origin(self, piece: Str, fault: Fault) -> read Origin? {
  from self

  (try (try @by_piece.get(piece)).get(fault)).value
}

pub spec fn is_traced(traces: Traces, piece: Str, fault: Fault) -> Bool {
  traces.by_piece.get(piece) is some(traced) and traced.has(fault)
}

pub spec fn leads_to(traces: Traces, piece: Str, fault: Fault, id: Str) -> Bool {
  traces.by_piece.get(piece) is some(traced)
    and traced.get(fault) is some(origin)
    and origin.id == id
}

pub fn Traces.trace(edit self, catalog: Map<PieceId, Piece>, piece: Str, faults: [Fault]) {
  claim every fault in faults { is_traced(self, piece, fault) }
  claim every other: PieceId, fault: Fault {
    if is_traced(old self, other, fault) { is_traced(self, other, fault) }
  }

  edit traced = @by_piece.get_or_insert(piece, Map())
  if faults.all(fault => traced.has(fault)) { return }
  for at, origin in origins.trace(catalog[piece], faults) { traced[faults[at]] = origin }
}

// Returns those of the `wanted` elements that are in any of the pieces.
pub fn Traces.held_by(
  edit self,
  catalog: Map<PieceId, Piece>,
  pieces: Set<PieceId>,
  wanted: Set<Digest>,
) -> Set<Digest> {
  for piece in pieces {
    if not @elements.has(piece) { @elements[piece] = origins.elements_of(catalog[piece]) }
  }

  var held = Set<Digest>()
  for piece in pieces {
    for element in @elements[piece] {
      if wanted.has(element) { held.add(element) }
    }
  }

  held
}

// A piece's elements only matter until it has been checked.
pub fn Traces.forget_unneeded(edit self, state: Audit, catalog: Map<PieceId, Piece>) {
  @by_piece.retain((piece, _) => catalog.has(piece))
  @elements.retain((piece, _) => catalog.has(piece) and not state.is_checked(piece))
}
