// Why a rejected file opens nothing, and has nothing called gone. Only the prover uses this.
part of state

// A rejected file never opens a finding, or has one called gone.
pub fn rejections_change_no_finding(
  take state: State,
  url: Text,
  edition: Count,
  event: Event,
  piece: PieceId,
) -> ProofOnly<Bool> {
  claim result

  before = state.due_finding_notices()
  state.apply(:rejected(url, edition))
  after = state.due_finding_notices()
  proof_only(tells_of_finding(after, event, piece) == tells_of_finding(before, event, piece))
}

// A rejected file never opens a source, or has one called gone.
pub fn rejections_change_no_source(
  take audit: Audit,
  traces: Traces,
  url: Text,
  edition: Count,
  origin: Origin,
) -> ProofOnly<Bool> {
  claim result

  spec before = audit
  audit.reject(url, edition)
  proof_only(
    is_known(audit, traces, origin.id) == is_known(before, traces, origin.id)
      and is_awaited(audit, traces, origin.element) == is_awaited(before, traces, origin.element)
  )
}
