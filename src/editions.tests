import ./samples { edition_of }

test "a whole-page fault is traced to its piece, and to its place there" {
  edition = edition_of("<body><form><p/><div>Name<input/></div></form><footer/></body>")
  expect edition.pieces.map(piece => piece.name) == ["form (Name)", "footer", "body"]
  expect edition.page.pieces.values().map(faults => faults.size) == [1, 0, 0]
  expect edition.page.pieces[edition.pieces[0].id][0] == Fault {
    rule: "missing-label",
    message: "the field has no label",
    at: "form > div:nth-child(2) > input:nth-child(1)",
  }
}

test "the same piece can be at fault on one page and not on another" {
  footer = "<footer><h3/></footer>"
  id = edition_of(footer).pieces[0].id
  expect edition_of("<body><h1/>{footer}</body>").page.pieces[id].size == 1
  expect edition_of("<body><h1/><h2/>{footer}</body>").page.pieces[id].size == 0
}

test "a piece that's on a page twice is at fault if either copy is" {
  edition = edition_of("<body><h1/><div><h3/></div><div><h3/></div></body>")
  expect edition.page.pieces.values().map(faults => faults.size) == [1, 0]
}
