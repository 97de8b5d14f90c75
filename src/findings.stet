// What the team is told.
import bytes { Bytes }
import json { Json }
import ./audit { Audit, Check }
import ./editions { Fault }
import ./pieces { Piece, PieceId }
import ./review { Review }

// `pages` has the affected pages' URLs, with the busiest first.
pub data Finding is Json {
  piece: PieceId,
  name: Text,
  faults: List<Fault> = [],
  pages: List<Text> = [],
}

pub type Event = opened | gone
pub data Notice is Json { number: Int, event: Event, finding: Finding }

// Returns a finding for each of the `faulty` pieces, with those on the busiest pages first.
pub fn describe(state: Audit, catalog: Map<PieceId, Piece>, faulty: Set<PieceId>) -> List<Finding> {
  if faulty.is_empty() { return [] }

  var urls = Map<PieceId, List<Text>>(), page_faults = Map<PieceId, Set<Fault>>()
  for (_, url) in state.pages.map((url, page) => (-page.visits, url)).sorted() {
    page = state.pages[url]
    for piece, faults in page.pieces {
      if not faulty.has(piece) or not state.is_affected(page, piece) { continue }
      urls.get_or_insert(piece, []).push(url)
      page_faults.get_or_insert(piece, Set()).extend(faults)
    }
  }

  urls.map((piece, pages) => {
    var faults = copy page_faults[piece]
    for checker in state.checkers {
      faults.extend(state.results.get(Check { checker, piece }) else continue)
    }

    Finding { piece, name: catalog[piece].name, faults: faults.keys(), pages }
  })
}

// The findings that are open, and the notices that haven't been delivered yet.
pub type Ledger {
  open: Map<PieceId, Text> = Map(),  // with each piece's name, which outlasts the piece
  last_number: Int = 0,
  pub readonly unsent: List<Notice> = [],
}

pub Ledger is Bytes

pub fn Ledger.new() -> Ledger { Ledger {} }

// Returns the notices that would bring the team up to date.
pub fn Ledger.due(self, state: Audit, catalog: Map<PieceId, Piece>) -> List<Notice> {
  changes = Review.of(state, Set.of(@open.keys()))
  gone = changes.gone.map(piece => (Event.gone, Finding { piece, name: @open[piece] }))
  opened = describe(state, catalog, changes.opened).map(finding => (Event.opened, finding))

  var notices = List<Notice>()
  for (event, finding) in gone + opened {
    notices.push(Notice { number: @last_number + notices.size + 1, event, finding })
  }

  notices
}

pub fn Ledger.add(edit self, take notice: Notice) {
  match notice.event {
    :opened => @open[notice.finding.piece] = notice.finding.name
    :gone => @open.swap_remove(notice.finding.piece)
  }

  @last_number = notice.number
  @unsent.push(notice)
}

pub fn Ledger.mark_sent(edit self) { @unsent.clear() }
