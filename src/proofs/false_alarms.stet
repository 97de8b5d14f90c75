// What leaving out the accepted faults means for a page's status. Only the prover uses this.
part of false_alarms

proof fn affected_means_a_fault(audit: Audit, url: Text, piece: PieceId) {
  require audit.pages.has(url)

  claim audit.is_affected(audit.pages[url], piece)
    == any fault: Fault { has_fault(audit, url, piece, fault) }

  prove every checker in audit.checkers {
    if audit.pages[url].pieces.has(piece)
        and audit.results.get(Check { checker, piece }) is some(found)
        and found.size > 0 {
      has_fault(audit, url, piece, found[0])
    }
  }
}

pub proof fn only_false_alarms_are_excused(
  before: Audit,
  after: Audit,
  traces: Traces,
  accepted: Set<SourceId>,
  url: Text,
) {
  require lacks_just_accepted(before, after, traces, accepted), before.pages.has(url)

  // A piece is faulty on the page exactly when it has a fault there that isn't accepted.
  claim every piece: PieceId {
    after.is_affected(after.pages[url], piece) == any fault: Fault {
      has_fault(before, url, piece, fault) and not is_accepted(traces, accepted, piece, fault)
    }
  } by {
    affected_means_a_fault(after, url, piece)
  }

  // Such a fault still fails the page if it did before.
  claim every piece: PieceId, fault: Fault {
    if has_fault(before, url, piece, fault) and not is_accepted(traces, accepted, piece, fault) {
      after.standing(url) == before.standing(url)
    }
  }

  // Only a failure can change, so a rejected page stays rejected.
  claim if before.standing(url)?.verdict != :failed { after.standing(url) == before.standing(url) }

  // A page that failed passes exactly when all its pieces are checked and all its faults accepted.
  claim if before.standing(url)?.verdict == :failed {
    (after.standing(url)?.verdict == :passed) == every piece, _ in before.pages[url].pieces {
      before.is_checked(piece) and every fault: Fault {
        if has_fault(before, url, piece, fault) { is_accepted(traces, accepted, piece, fault) }
      }
    }
  }

  prove every piece: PieceId {
    if after.is_affected(after.pages[url], piece) { before.is_affected(before.pages[url], piece) }
  } by {
    affected_means_a_fault(after, url, piece)
  }
}
