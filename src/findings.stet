// What the team is told.
import bytes { Bytes }
import json { Json }
import ./audit { Audit, Check }
import ./editions { Fault }
import ./origins { Digest, Origin, SourceId }
import ./pieces { Piece, PieceId }
import ./review { Review, is_faulty, is_published }
import ./sources { Source, is_known, is_mended, lists_its_pages }
import ./traces { Traces }

// `pages` has the affected pages' URLs, with the busiest first.
pub data Finding is Json {
  piece: PieceId,
  name: Text,
  faults: List<Fault> = [],
  pages: List<Text> = [],
}

pub type Event = opened | gone
pub type Subject = finding(Finding) | source(Source, element: Digest)
pub data Notice { number: Int, event: Event, subject: Subject }

pub Notice is Bytes {
  version = 2
  fn upgrade(take old: NoticeV1) -> Notice {
    Notice { number: old.number, event: old.event, subject: :finding(old.finding) }
  }
}

// A notice as it was saved before there were sources.
data NoticeV1 { number: Int, event: Event, finding: Finding }
pub NoticeV1 is Bytes

// Of the finding's piece, or of the source.
pub spec fn id_of(subject: Subject) -> Text {
  match subject {
    :finding(finding) => finding.piece
    :source(source, _) => source.id
  }
}

spec fn affects(state: Audit, piece: PieceId, url: Text) -> Bool {
  state.pages.get(url) is some(page) and state.is_affected(page, piece)
}

spec fn is_page_fault(state: Audit, piece: PieceId, url: Text, fault: Fault) -> Bool {
  state.pages.get(url) is some(page) and page.pieces.get(piece) is some(own) and own.has(fault)
}

spec fn is_checker_fault(state: Audit, piece: PieceId, checker: Text, fault: Fault) -> Bool {
  state.results.get(Check { checker, piece }) is some(found) and found.has(fault)
}

// The finding has exactly the pages that its piece affects, and the faults that were found in it.
pub spec fn is_accurate(state: Audit, finding: Finding) -> Bool {
  piece = finding.piece
  (every url: Text { finding.pages.has(url) == affects(state, piece, url) })
    and every fault: Fault {
      finding.faults.has(fault)
        == ((any url, _ in state.pages { is_page_fault(state, piece, url, fault) })
          or any checker in state.checkers { is_checker_fault(state, piece, checker, fault) })
    }
}

// Returns a finding for each of the `faulty` pieces, with those on the busiest pages first.
pub fn describe(state: Audit, catalog: Map<PieceId, Piece>, faulty: Set<PieceId>) -> List<Finding> {
  claim every piece in faulty {
    if is_faulty(state, piece) {
      any finding in result { finding.piece == piece }
    }
  }

  claim every finding in result { faulty.has(finding.piece) and is_accurate(state, finding) }
  claim result.all_distinct(finding => finding.piece)

  if faulty.is_empty() { return [] }

  reaches = reaches_of(state, faulty)
  found = reaches.map((piece, reach) => Finding {
    piece,
    name: catalog[piece].name,
    faults: all_faults(state, piece, reach.faults),
    pages: reach.pages,
  })

  prove every piece in faulty {
    if is_faulty(state, piece) { reaches.has(piece) }
  }

  prove every piece, _ in reaches {
    any finding in found { finding.piece == piece }
  }

  found
}

// The pages that a piece affects, and the faults that the whole-page checks found in it there.
data Reach { pages: List<Text> = [], faults: Set<Fault> = Set() }

spec fn lists_page(reaches: Map<PieceId, Reach>, piece: PieceId, url: Text) -> Bool {
  reaches.get(piece) is some(reach) and reach.pages.has(url)
}

spec fn lists_fault(reaches: Map<PieceId, Reach>, piece: PieceId, fault: Fault) -> Bool {
  reaches.get(piece) is some(reach) and reach.faults.has(fault)
}

fn reaches_of(state: Audit, faulty: Set<PieceId>) -> Map<PieceId, Reach> {
  claim every piece, _ in result { faulty.has(piece) }
  claim every piece in faulty {
    every url: Text { lists_page(result, piece, url) == affects(state, piece, url) }
  }

  claim every piece in faulty {
    every fault: Fault {
      lists_fault(result, piece, fault)
        == any url, _ in state.pages { is_page_fault(state, piece, url, fault) }
    }
  }

  var reaches = Map<PieceId, Reach>()
  urls = busiest_first(state)
  for at, url in urls {
    invariant every piece, _ in reaches { faulty.has(piece) }
    invariant every piece in faulty {
      every done: Text {
        lists_page(reaches, piece, done) == (urls[..at].has(done) and affects(state, piece, done))
      }
    }

    invariant every piece in faulty {
      every fault: Fault {
        lists_fault(reaches, piece, fault)
          == any done in urls[..at] { is_page_fault(state, piece, done, fault) }
      }
    }

    add_page(edit reaches, state, faulty, url)
  }

  reaches
}

fn busiest_first(state: Audit) -> List<Text> {
  claim every url: Text { result.has(url) == state.pages.has(url) }

  state.pages.map((url, page) => (-page.visits, url)).sorted().map(((_, url)) => url)
}

fn add_page(edit reaches: Map<PieceId, Reach>, state: Audit, faulty: Set<PieceId>, url: Text) {
  claim every piece, _ in reaches { faulty.has(piece) or (old reaches).has(piece) }
  claim every piece in faulty {
    every listed: Text {
      lists_page(reaches, piece, listed)
        == (lists_page(old reaches, piece, listed)
          or (listed == url and affects(state, piece, url)))
    }
  }

  claim every piece in faulty {
    every fault: Fault {
      lists_fault(reaches, piece, fault)
        == (lists_fault(old reaches, piece, fault) or is_page_fault(state, piece, url, fault))
    }
  }

  page = state.pages[url]
  for piece, faults in page.pieces {
    invariant every id, _ in reaches { faulty.has(id) or (old reaches).has(id) }
    invariant every id in faulty {
      every listed: Text {
        lists_page(reaches, id, listed)
          == (lists_page(old reaches, id, listed)
            or (listed == url and not _rest.has(id) and affects(state, id, url)))
      }
    }

    invariant every id in faulty {
      every fault: Fault {
        lists_fault(reaches, id, fault)
          == (lists_fault(old reaches, id, fault)
            or (not _rest.has(id) and is_page_fault(state, id, url, fault)))
      }
    }

    if not faulty.has(piece) or not state.is_affected(page, piece) { continue }
    edit reach = reaches.get_or_insert(piece, Reach {})
    reach.pages.push(url)
    reach.faults.extend(faults)
  }
}

fn all_faults(state: Audit, piece: PieceId, page_faults: Set<Fault>) -> List<Fault> {
  claim every fault: Fault {
    result.has(fault)
      == (page_faults.has(fault)
        or any checker in state.checkers { is_checker_fault(state, piece, checker, fault) })
  }

  var faults = copy page_faults
  for at, checker in state.checkers {
    invariant every fault: Fault {
      faults.has(fault)
        == (page_faults.has(fault)
          or any done in state.checkers[..at] { is_checker_fault(state, piece, done, fault) })
    }

    faults.extend(state.results.get(Check { checker, piece }) else continue)
  }

  faults.keys()
}

// The findings and the sources that are open, and the notices that haven't been delivered yet.
pub type Ledger {
  // Each is kept with its piece's name, which outlasts the piece.
  pub readonly open: Map<PieceId, Text> = Map(),
  pub readonly open_sources: Map<SourceId, Origin> = Map(),
  pub readonly last_number: Int = 0,
  pub readonly unsent: List<Notice> = [],
}

pub Ledger is Bytes { is_saved = true }

pub fn Ledger.new() -> Ledger { Ledger {} }

// No page has the piece, or every checker has answered for it and it's faulty on no page.
pub spec fn is_fixed(state: Audit, piece: PieceId) -> Bool {
  not is_published(state, piece) or (state.is_checked(piece) and not is_faulty(state, piece))
}

pub spec fn tells(notices: [Notice], event: Event, piece: PieceId) -> Bool {
  any notice in notices {
    notice.event == event and notice.subject is :finding(finding) and finding.piece == piece
  }
}

// Returns the notices that would bring the team up to date.
pub fn Ledger.due(self, state: Audit, catalog: Map<PieceId, Piece>) -> List<Notice> {
  // The team hears once of each faulty piece that has no finding, and of each finding that's fixed.
  claim every piece: PieceId {
    tells(result, :opened, piece) == (is_faulty(state, piece) and not @open.has(piece))
      and tells(result, :gone, piece) == (is_fixed(state, piece) and @open.has(piece))
  }

  claim result.all_distinct(notice => id_of(notice.subject))

  claim every notice in result {
    notice.subject is :finding(finding) and match notice.event {
      :opened => is_accurate(state, finding)
      :gone => @open.get(finding.piece) == finding.name
    }
  }

  // The numbers go on from the last, so no notice's file replaces another's.
  claim every at, notice in result { notice.number == @last_number + at + 1 }

  changes = Review.of(state, Set.of(@open.keys()))
  gone = changes.gone.map(piece => Subject.finding(Finding { piece, name: @open[piece] }))
  opened = describe(state, catalog, changes.opened).map(finding => Subject.finding(finding))
  first = announce(:gone, gone, @last_number)
  second = announce(:opened, opened, @last_number + gone.size)
  prove every piece: PieceId { tells(first, :gone, piece) == changes.gone.has(piece) }
  prove every piece: PieceId { tells(second, :opened, piece) == changes.opened.has(piece) }
  prove first.all_distinct(notice => id_of(notice.subject))
  prove second.all_distinct(notice => id_of(notice.subject))
  prove every a in first {
    every b in second { id_of(a.subject) != id_of(b.subject) }
  }

  first + second
}

pub spec fn tells_of_source(notices: [Notice], event: Event, id: SourceId) -> Bool {
  any notice in notices {
    notice.event == event and notice.subject is :source(source, _) and source.id == id
  }
}

// The same, for a team that's told about sources.
pub fn Ledger.due_by_source(
  self,
  state: Audit,
  catalog: Map<PieceId, Piece>,
  edit traces: Traces,
) -> List<Notice> {
  // The team hears once of each known source that isn't open, and of each open one that's mended.
  claim every id: SourceId {
    tells_of_source(result, :opened, id)
        == (is_known(state, traces, id) and not @open_sources.has(id))
      and tells_of_source(result, :gone, id)
        == (@open_sources.get(id) is some(origin) and is_mended(state, traces, id, origin.element))
  }

  claim result.all_distinct(notice => id_of(notice.subject))

  claim every notice in result {
    notice.subject is :source(source, _)
      and (notice.event is :gone or lists_its_pages(state, traces, source))
  }

  claim every at, notice in result { notice.number == @last_number + at + 1 }

  changes = sources.changes(state, catalog, edit traces, @open_sources)
  gone = changes.gone.map(id => {
    origin = @open_sources[id]
    Subject.source(Source { id, rule: origin.rule, name: origin.name }, origin.element)
  })

  opened = changes.opened.map(((source, element)) => Subject.source(source, element))
  first = announce(:gone, gone, @last_number)
  second = announce(:opened, opened, @last_number + gone.size)
  prove every id: SourceId {
    tells_of_source(second, :opened, id) == changes.opened.any(((source, _)) => source.id == id)
  }

  first + second
}

fn announce(event: Event, take subjects: List<Subject>, last_number: Int) -> List<Notice> {
  claim result.size == (old subjects).size
  claim every at, notice in result {
    notice.number == last_number + at + 1
      and notice.event == event
      and notice.subject == (old subjects)[at]
  }

  var notices = List<Notice>()
  for subject in take subjects {
    notices.push(Notice { number: last_number + notices.size + 1, event, subject })
  }

  notices
}

pub fn Ledger.add(edit self, take notice: Notice) {
  // A notice opens or closes its own finding or source and no other, and waits its turn to be
  // delivered.
  claim every piece: PieceId {
    @open.get(piece)
      == if (old notice).subject is :finding(finding) and finding.piece == piece {
        if (old notice).event is :opened { finding.name } else { none }
      } else {
        (old @open).get(piece)
      }
  }

  claim every id: SourceId {
    if (old notice).subject is :source(source, element) and source.id == id {
      @open_sources.get(id)?.element == if (old notice).event is :opened { element } else { none }
    } else {
      @open_sources.get(id) == (old @open_sources).get(id)
    }
  }

  claim @last_number == (old notice).number and @unsent == old @unsent + [old notice]

  match notice.subject {
    :finding(finding) => match notice.event {
      :opened => @open[finding.piece] = finding.name
      :gone => @open.swap_remove(finding.piece)
    }
    :source(source, element) => match notice.event {
      :opened => @open_sources[source.id] = Origin {
        id: source.id,
        rule: source.rule,
        name: source.name,
        element,
      }
      :gone => @open_sources.swap_remove(source.id)
    }
  }

  @last_number = notice.number
  @unsent.push(notice)
}

// No later notice gets this number or a lower one.
pub fn Ledger.skip_past(edit self, number: Int) {
  claim identical(self, Ledger { ..old self, last_number: max(old @last_number, number) })

  @last_number = max(@last_number, number)
}

pub fn Ledger.mark_sent(edit self, count: Size) {
  require count <= @unsent.size

  // The rest still wait, in their order.
  claim @unsent == (old @unsent)[count..]
  claim identical(self, Ledger { ..old self, unsent: @unsent })

  @unsent.remove_range(0, count)
}
