// Remembers what has been read from pieces. The worker reviews every known fault each second or so,
// and reading thousands of pieces takes longer than that. A piece's id is the hash of its content,
// so nothing here goes out of date.
import ./editions { Fault }
import ./origins { Origin }
import ./pieces { Piece, PieceId }

pub type Traces { by_piece: Map<PieceId, Map<Fault, Frozen<Origin>>> = Map() }

pub fn Traces.new() -> Traces { Traces {} }

// Returns none if the fault hasn't been traced.
pub fn Traces.origin(self, piece: Str, fault: Fault) -> read Origin? {
  from self

  (try (try @by_piece.get(piece)).get(fault)).value
}

pub fn Traces.trace(edit self, catalog: Map<PieceId, Piece>, piece: Str, faults: [Fault]) {
  edit traced = @by_piece.get_or_insert(piece, Map())
  if faults.all(fault => traced.has(fault)) { return }
  for at, origin in origins.trace(catalog[piece], faults) { traced[faults[at]] = origin }
}
