// Remembers what the team has been told, and works out which notices are due.
import bytes { Bytes }
import ./audit { Audit }
import ./findings { Finding, is_accurate, is_fixed }
import ./notices { Notice, Subject, announce, id_of, tells_of_finding, tells_of_source }
import ./origins { Origin, SourceId }
import ./pieces { Piece, PieceId }
import ./sources { Source, is_known, is_mended, lists_its_pages }
import ./traces { Traces }

// The findings and the sources that are open, and the notices that haven't been delivered yet.
pub type Ledger {
  // Each is kept with its piece's name, which outlasts the piece.
  pub readonly open_findings: Map<PieceId, Text> = Map(),
  pub readonly open_sources: Map<SourceId, Origin> = Map(),
  pub readonly last_number: Int = 0,
  pub readonly unsent: List<Notice> = [],
}

pub Ledger is Bytes {
  is_saved = true
  open_findings as "open"
}

pub fn Ledger.new() -> Ledger { Ledger {} }

// Returns the notices that would bring a team up to date, if it's told about findings.
pub fn Ledger.due_finding_notices(
  self,
  audit: Audit,
  catalog: Map<PieceId, Piece>,
) -> List<Notice> {
  // The team hears once of each faulty piece that has no finding, and of each finding that's fixed.
  claim every piece: PieceId {
    tells_of_finding(result, :opened, piece)
        == (audit.is_faulty(piece) and not @open_findings.has(piece))
      and tells_of_finding(result, :gone, piece)
        == (is_fixed(audit, piece) and @open_findings.has(piece))
  }

  claim result.all_distinct(notice => id_of(notice.subject))

  claim every notice in result {
    notice.subject is :finding(finding) and match notice.event {
      :opened => is_accurate(audit, finding)
      :gone => @open_findings.get(finding.piece) == finding.name
    }
  }

  // The numbers go on from the last, so no notice's file replaces another's.
  claim every at, notice in result { notice.number == @last_number + at + 1 }

  changes = findings.changes(audit, Set.of(@open_findings.keys()))
  gone = changes.gone.map(piece => Subject.finding(Finding { piece, name: @open_findings[piece] }))
  opened =
    findings.describe(audit, catalog, changes.opened).map(finding => Subject.finding(finding))
  first = announce(:gone, gone, @last_number)
  second = announce(:opened, opened, @last_number + gone.size)
  prove every piece: PieceId {
    tells_of_finding(first, :gone, piece) == changes.gone.has(piece)
  }

  prove every piece: PieceId {
    tells_of_finding(second, :opened, piece) == changes.opened.has(piece)
  }

  prove first.all_distinct(notice => id_of(notice.subject))
  prove second.all_distinct(notice => id_of(notice.subject))
  prove every a in first {
    every b in second { id_of(a.subject) != id_of(b.subject) }
  }

  first + second
}

// Returns the notices that would bring a team up to date, if it's told about sources.
pub fn Ledger.due_source_notices(
  self,
  audit: Audit,
  catalog: Map<PieceId, Piece>,
  edit traces: Traces,
) -> List<Notice> {
  // The team hears once of each known source that isn't open, and of each open one that's mended.
  claim every id: SourceId {
    tells_of_source(result, :opened, id)
        == (is_known(audit, traces, id) and not @open_sources.has(id))
      and tells_of_source(result, :gone, id)
        == (@open_sources.get(id) is some(origin) and is_mended(audit, traces, id, origin.element))
  }

  claim result.all_distinct(notice => id_of(notice.subject))

  claim every notice in result {
    notice.subject is :source(source, _)
      and (notice.event is :gone or lists_its_pages(audit, traces, source))
  }

  claim every at, notice in result { notice.number == @last_number + at + 1 }

  changes = sources.changes(audit, catalog, edit traces, @open_sources)
  gone = changes.gone.map(id => {
    origin = @open_sources[id]
    Subject.source(Source { id, rule: origin.rule, name: origin.name }, origin.element)
  })

  opened = changes.opened.map(((source, element)) => Subject.source(source, element))
  first = announce(:gone, gone, @last_number)
  second = announce(:opened, opened, @last_number + gone.size)

  first + second
}

pub fn Ledger.add(edit self, take notice: Notice) {
  // A notice opens or closes its own finding or source and no other, and waits its turn to be
  // delivered.
  claim every piece: PieceId {
    @open_findings.get(piece)
      == if (old notice).subject is :finding(finding) and finding.piece == piece {
        if (old notice).event is :opened { finding.name } else { none }
      } else {
        (old @open_findings).get(piece)
      }
  }

  claim every id: SourceId {
    if (old notice).subject is :source(source, element) and source.id == id {
      @open_sources.get(id)?.element == if (old notice).event is :opened { element } else { none }
    } else {
      @open_sources.get(id) == (old @open_sources).get(id)
    }
  }

  claim @last_number == (old notice).number and @unsent == old @unsent + [old notice]

  match notice.subject {
    :finding(finding) => match notice.event {
      :opened => @open_findings[finding.piece] = finding.name
      :gone => @open_findings.swap_remove(finding.piece)
    }
    :source(source, element) => match notice.event {
      :opened => @open_sources[source.id] = Origin {
        id: source.id,
        rule: source.rule,
        name: source.name,
        element,
      }
      :gone => @open_sources.swap_remove(source.id)
    }
  }

  @last_number = notice.number
  @unsent.push(notice)
}

// No later notice gets this number or a lower one.
pub fn Ledger.skip_past(edit self, number: Int) {
  claim identical(self, Ledger { ..old self, last_number: max(old @last_number, number) })

  @last_number = max(@last_number, number)
}

pub fn Ledger.mark_sent(edit self, count: Size) {
  require count <= @unsent.size

  // The rest still wait, in their order.
  claim @unsent == (old @unsent)[count..]
  claim identical(self, Ledger { ..old self, unsent: @unsent })

  @unsent.remove_range(0, count)
}
