// Turns a publication into its pieces, and traces each whole-page fault to the piece that has it.
import ./faults { Fault, path_step }
import ./page_checks
import ./pieces { Piece, PieceId, Split }
import ./publication { Count, Publication }
import ./tree { ElementId, Tree }

// What's kept of one edition of a page.
pub data Page {
  edition: Count,
  visits: Count,
  // Each piece, with the faults that the whole-page checks found in it. A withdrawn page has none.
  pieces: Map<PieceId, List<Fault>>,
}

pub data Edition { url: Text, page: Page, pieces: List<Piece> }

spec fn breaks_rule(page: Page, rule: Text) -> Bool {
  any _, faults in page.pieces {
    any fault in faults { fault.rule == rule }
  }
}

pub fn Edition.of(publication: Publication) -> Edition {
  claim if succeeds {
    result.url == publication.url
      and result.page.edition == publication.edition
      and result.page.visits == publication.visits
  }

  // The page's verdict depends on all the pieces that it was cut into, and on no others.
  claim if succeeds {
    if publication.tree is some(tree) {
      result.pieces == pieces.split(tree, publication.settings).pieces
    } else {
      result.pieces.is_empty()
    }
  }

  claim if succeeds {
    every id: PieceId {
      result.page.pieces.has(id) == any piece in result.pieces { piece.id == id }
    }
  }

  // No fault that the whole-page checks find is dropped.
  claim if succeeds and publication.tree is some(tree) {
    every violation in page_checks.violations(tree) { breaks_rule(result.page, violation.rule) }
  }

  var page = Page { edition: publication.edition, visits: publication.visits, pieces: Map() }
  elements = publication.tree else return Edition { url: publication.url, page, pieces: [] }

  split = pieces.split(elements, publication.settings)
  for piece in split.pieces { page.pieces[piece.id] = [] }
  for violation in page_checks.violations(elements) {
    owner = split.pieces[split.owners[violation.element]]
    at = path_in_piece(elements, split, violation.element)
    page.pieces[owner.id].push(Fault { rule: violation.rule, message: violation.message, at })
  }

  Edition { url: publication.url, page, pieces: split.pieces }
}

// Returns a CSS selector that starts at the piece's root, so it's the same on every page.
fn path_in_piece(page: Tree, split: Split, id: ElementId) -> Text {
  element = page.elements[id]
  if element.parent is some(parent) and split.owners[parent] == split.owners[id] {
    path_in_piece(page, split, parent) + path_step(element.tag, element.position)
  } else {
    element.tag
  }
}
