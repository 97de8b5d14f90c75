// Leaves out the faults whose sources the team has accepted.
import ./audit { Audit }
import ./known_faults { reports_in }
import ./origins { SourceId }
import ./pieces { Piece, PieceId }
import ./traces { Traces }

// Returns the audit as it would be if the accepted faults had never been found.
pub fn leave_out(
  state: Audit,
  catalog: Map<PieceId, Piece>,
  edit traces: Traces,
  accepted: Set<SourceId>,
) -> Audit {
  traces.trace_all(catalog, reports_in(state))

  // A result for a piece that's on no page, or from a checker that isn't in use, isn't traced.
  state.without_faults(
    (piece, fault) => traces.origin(piece, fault) is some(origin) and accepted.has(origin.id)
  )
}
