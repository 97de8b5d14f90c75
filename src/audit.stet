// What's known about the portal: the newest edition of each page, and each checker's results.
//
// A result belongs to a piece, and never to a page or an edition. Verdicts are worked out from the
// newest editions when they're asked for, so the order in which things arrived can't affect them.
import ./editions { Page }
import ./faults { Fault }
import ./pieces { PieceId }
import ./publication { Count }

pub data Check { checker: Text, piece: PieceId }

pub type Verdict = passed | failed | pending | withdrawn | rejected

pub data Standing { edition: Count, verdict: Verdict }

pub type Audit {
  pub readonly checkers: List<Text> = [],
  pub readonly pages: Map<Text, Page> = Map(),      // by URL, the newest edition that was read
  pub readonly rejected: Map<Text, Count> = Map(),  // by URL, the highest edition that wasn't
  pub readonly results: Map<Check, List<Fault>> = Map(),
}
  // No page ever goes back to an older edition, or is forgotten so that one could take its place.
  claim every method {
    every url, before in old @pages {
      @pages.get(url) is some(now) and now.edition >= before.edition
    }
  }

  // Nor is a rejection forgotten.
  claim every method {
    every url, before in old @rejected { @rejected.get(url) is some(now) and now >= before }
  }

pub fn Audit.new() -> Audit { Audit {} }

pub fn Audit.use_checkers(edit self, take checkers: List<Text>) { @checkers = checkers }

pub fn Audit.is_newer(self, url: Str, edition: Int) -> Bool {
  known = @pages.get(url) else return true
  edition > known.edition
}

pub fn Audit.publish(edit self, url: Str, take page: Page) {
  // A newer edition replaces the page, and any other changes nothing.
  claim if (old @pages).get(url) is some(known) and known.edition >= (old page).edition {
    identical(self, old self)
  } else {
    @pages.get(url) is some(now) and identical(now, old page)
  }

  claim every other: Text {
    other == url or identical(@pages.get(other), (old @pages).get(other))
  }

  claim identical(@results, old @results)

  if @is_newer(url, page.edition) { @pages[url] = page }
}

pub fn Audit.reject(edit self, url: Str, edition: Count) {
  claim @rejected.get(url) == max((old @rejected).get(url) else edition, edition)
  claim every other: Text {
    other == url or @rejected.get(other) == (old @rejected).get(other)
  }

  claim identical(self, Audit { ..old self, rejected: @rejected })

  edit highest = @rejected.get_or_insert(url, edition)
  highest = max(highest, edition)
}

// A checker's first answer about a piece stands.
pub fn Audit.record(edit self, check: Check, take faults: List<Fault>) {
  // A result counts for the checker that gave it and the piece that it's about, and for no other.
  claim @results.get(check) == ((old @results).get(check) else old faults)
  claim every other: Check {
    other == check or @results.get(other) == (old @results).get(other)
  }

  claim identical(@pages, old @pages)

  if not @results.has(check) { @results[check] = faults }
}

// Returns a copy to judge pages by. A result that loses all its faults still counts as a check.
pub fn Audit.without_faults(self, is_left_out: fn(Str, Fault) -> Bool) -> Audit {
  claim result.checkers == @checkers and identical(result.rejected, @rejected)
  claim every url: Text { result.pages.has(url) == @pages.has(url) }
  claim every url, page in @pages {
    result.pages.get(url) is some(now)
      and now.edition == page.edition
      and now.pieces.keys() == page.pieces.keys()
      and every piece, faults in page.pieces {
        now.pieces.get(piece) == faults.filter(fault => not is_left_out(piece, fault))
      }
  }

  claim every check: Check { result.results.has(check) == @results.has(check) }
  claim every check, faults in @results {
    result.results.get(check) == faults.filter(fault => not is_left_out(check.piece, fault))
  }

  var pages = copy @pages, results = copy @results
  for _, edit page in pages {
    for piece, edit faults in page.pieces { faults.retain(fault => not is_left_out(piece, fault)) }
  }

  for check, edit faults in results { faults.retain(fault => not is_left_out(check.piece, fault)) }
  Audit { checkers: @checkers, pages, rejected: @rejected, results }
}

pub fn Audit.is_checked(self, piece: PieceId) -> Bool {
  @checkers.all(checker => @results.has(Check { checker, piece }))
}

fn Audit.failed_a_checker(self, piece: PieceId) -> Bool {
  @checkers.any(
    checker => @results.get(Check { checker, piece }) is some(faults) and not faults.is_empty()
  )
}

// Returns none if no file has named the page.
pub fn Audit.standing(self, url: Str) -> Standing? {
  // A page never passes while a newer edition of it is known to have been rejected.
  claim if result is some(shown) and shown.verdict is :passed {
    @pages.get(url) is some(page) and not (@rejected.get(url) is some(bad) and bad > page.edition)
  }

  // It shows its highest rejected edition, until that edition or a higher one has been read.
  claim if @rejected.get(url) is some(bad) and (@pages.get(url)?.edition else -1) < bad {
    result == Standing { edition: bad, verdict: :rejected }
  } else if @pages.get(url) is some(page) {
    result == Standing { edition: page.edition, verdict: @verdict(page) }
  } else {
    result is none
  }

  if @rejected.get(url) is some(edition) and @is_newer(url, edition) {
    return Standing { edition, verdict: :rejected }
  }

  page = try @pages.get(url)
  Standing { edition: page.edition, verdict: @verdict(page) }
}

// This judges one edition that was read. It's private, since a later one may have been rejected.
fn Audit.verdict(self, page: Page) -> Verdict {
  claim result is not :rejected

  // A page passes exactly when it has no fault of its own, and every checker has answered for
  // every piece of it and found nothing.
  claim (result is :passed)
    == (page.pieces.size > 0 and every piece, faults in page.pieces {
      faults.is_empty() and every checker in @checkers {
        @results.get(Check { checker, piece }) is some(found) and found.is_empty()
      }
    })

  // The verdicts and the findings never disagree about a page.
  claim (result is :failed) == any piece, _ in page.pieces { @is_affected(page, piece) }

  if page.pieces.is_empty() { return :withdrawn }
  if page.pieces.any((piece, faults) => not faults.is_empty() or @failed_a_checker(piece)) {
    return :failed
  }

  if page.pieces.all((piece, _) => @is_checked(piece)) { :passed } else { :pending }
}

// A checker's fault affects every page that has the piece, and a whole-page fault only its own.
pub fn Audit.is_affected(self, page: Page, piece: PieceId) -> Bool {
  claim result
    == (page.pieces.get(piece) is some(own)
      and (own.size > 0 or any checker in @checkers {
        @results.get(Check { checker, piece }) is some(found) and found.size > 0
      }))

  faults = page.pieces.get(piece) else return false
  not faults.is_empty() or @failed_a_checker(piece)
}

pub spec fn Audit.is_published(self, piece: PieceId) -> Bool {
  any _, page in @pages { page.pieces.has(piece) }
}

pub spec fn Audit.is_faulty(self, piece: PieceId) -> Bool {
  any _, page in @pages { page.pieces.has(piece) and @is_affected(page, piece) }
}

pub fn Audit.published_pieces(self) -> Set<PieceId> {
  claim every piece: PieceId { result.has(piece) == @is_published(piece) }

  var found = Set<PieceId>()
  for _, page in @pages {
    for piece, _ in page.pieces { found.add(piece) }
  }

  found
}

pub fn Audit.faulty_pieces(self) -> Set<PieceId> {
  claim every piece: PieceId { result.has(piece) == @is_faulty(piece) }

  var found = Set<PieceId>()
  for _, page in @pages {
    for piece, _ in page.pieces {
      if @is_affected(page, piece) { found.add(piece) }
    }
  }

  found
}
