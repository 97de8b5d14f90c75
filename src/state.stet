// All that outlasts a restart, and the changes that can be made to it.
part proofs/late_arrivals, proofs/rejections

import ./audit { Audit, Check }
import ./editions { Edition, Page }
import ./faults { Fault }
import ./findings { is_fixed }
import ./ledger { Ledger }
import ./notices { Event, Notice, tells_of_finding }
import ./origins { Origin }
import ./pieces { Piece, PieceId }
import ./publication { Count }
import ./sources { is_awaited, is_known, is_mended }
import ./traces { Traces, leads_to, may_hold }

pub type State {
  pub readonly audit: Audit,
  pub readonly catalog: Map<PieceId, Piece>,  // has at least every piece that's on a page
  pub readonly ledger: Ledger,
}

pub type Change =
  | checkers(List<Text>)
  | piece(Piece)
  | page(url: Text, Page)
  | result(Check, List<Fault>)
  | notice(Notice)
  | notices_sent    // all of them. This is no longer written, but old journals have it
  | ledger(Ledger)  // stands for all the notices so far
  | rejected(url: Text, edition: Count)
  | number_taken(Int)  // by a notice that this state may not know of
  | first_notices_sent(count: Size)

pub fn State.new() -> State {
  State { audit: Audit.new(), catalog: Map(), ledger: Ledger.new() }
}

pub fn State.apply(edit self, take change: Change) {
  match take change {
    :checkers(names) => @audit.use_checkers(names)
    :piece(piece) => @catalog[piece.id] = piece
    :page(url, page) => @audit.publish(url, page)
    :result(check, faults) => @audit.record(check, faults)
    :notice(notice) => @ledger.add(notice)
    :notices_sent => @ledger.mark_sent(@ledger.unsent.size)
    :ledger(ledger) => @ledger = ledger
    :rejected(url, edition) => @audit.reject(url, edition)
    :number_taken(number) => @ledger.skip_past(number)
    :first_notices_sent(count) => @ledger.mark_sent(count)
  }
}

// Returns none if the page already has this edition or a newer one.
pub fn State.changes_to_publish(self, take edition: Edition) -> List<Change>? {
  if not @audit.is_newer(edition.url, edition.page.edition) { return none }

  var changes = List<Change>()
  for piece in take edition.pieces {
    if not @catalog.has(piece.id) { changes.push(:piece(piece)) }
  }

  changes.push(:page(edition.url, edition.page))
  changes
}

pub fn State.due_finding_notices(self) -> List<Notice> {
  @ledger.due_finding_notices(@audit, @catalog)
}

pub fn State.due_source_notices(self, edit traces: Traces) -> List<Notice> {
  @ledger.due_source_notices(@audit, @catalog, edit traces)
}

// Their results are kept, so a piece that comes back is still familiar.
pub fn State.forget_unpublished_pieces(edit self) {
  // A checker can still be sent any piece that's on a page.
  claim every id, piece in old @catalog {
    if @audit.is_published(id) { @catalog.get(id) == piece }
  }

  claim identical(@audit, old @audit) and identical(@ledger, old @ledger)

  published = @audit.published_pieces()
  @catalog.retain((id, _) => published.has(id))
}

pub fn State.each_change_to_rebuild(self, visit: fn(take Change)) {
  visit(:checkers(@audit.checkers))
  for _, piece in @catalog { visit(:piece(piece)) }
  for url, page in @audit.pages { visit(:page(url, page)) }
  for url, edition in @audit.rejected { visit(:rejected(url, edition)) }
  for check, faults in @audit.results { visit(:result(check, faults)) }
  visit(:ledger(@ledger))
}
