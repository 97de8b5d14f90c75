// All that outlasts a restart, and the changes that can be made to it.
import ./audit { Audit, Check }
import ./editions { Edition, Fault, Page }
import ./findings { Ledger, Notice }
import ./pieces { Piece, PieceId }

pub type State {
  pub readonly audit: Audit,
  pub readonly catalog: Map<PieceId, Piece>,  // has at least every piece that's on a page
  pub readonly ledger: Ledger,
}

pub type Change =
  | checkers(List<Text>)
  | piece(Piece)
  | page(url: Text, Page)
  | result(Check, List<Fault>)
  | notice(Notice)
  | notices_sent

pub fn State.new() -> State {
  State { audit: Audit.new(), catalog: Map(), ledger: Ledger.new() }
}

pub fn State.apply(edit self, take change: Change) {
  match take change {
    :checkers(names) => @audit.use_checkers(names)
    :piece(piece) => @catalog[piece.id] = piece
    :page(url, page) => @audit.publish(url, page)
    :result(check, faults) => @audit.record(check, faults)
    :notice(notice) => @ledger.add(notice)
    :notices_sent => @ledger.mark_sent()
  }
}

// Returns none if the page already has this edition or a newer one.
pub fn State.changes_to_publish(self, take edition: Edition) -> List<Change>? {
  if not @audit.is_newer(edition.url, edition.page.edition) { return none }

  var changes = List<Change>()
  for piece in take edition.pieces {
    if not @catalog.has(piece.id) { changes.push(:piece(piece)) }
  }

  changes.push(:page(edition.url, edition.page))
  changes
}

pub fn State.due_notices(self) -> List<Notice> { @ledger.due(@audit, @catalog) }
