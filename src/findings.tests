import ./samples { audit_by, low_contrast, page_with }

fn outcome(state: Audit, open: [Text]) -> Text {
  due = changes(state, Set.of(open))
  (due.opened.map(piece => "+{piece}") + due.gone.map(piece => "-{piece}")).join(" ")
}

fn with_faulty_menu() -> Audit {
  var state = audit_by("axe wave")
  for url in ["/a", "/b"] { state.publish(url, page_with(1, "menu")) }
  state.record(Check { checker: "axe", piece: "menu" }, [low_contrast])
  state
}

test "a shared fault has one finding, which lasts until the last page is fixed" {
  var state = with_faulty_menu()
  expect outcome(state, []) == "+menu"
  state.publish("/a", page_with(2, "new-menu"))
  expect outcome(state, ["menu"]) == ""
  state.publish("/b", page_with(2, each("new-menu", "")))
  expect outcome(state, ["menu"]) == "-menu"
}

test "a late result reopens nothing, but a new edition with the old piece does" {
  var state = with_faulty_menu()
  for url in ["/a", "/b"] { state.publish(url, page_with(2, "new-menu")) }
  state.record(Check { checker: "wave", piece: "menu" }, [low_contrast])
  expect outcome(state, []) == ""
  state.publish("/a", page_with(3, "menu"))
  expect outcome(state, []) == "+menu"
}

test "a finding outlasts its checker until the new one has answered" {
  var state = with_faulty_menu()
  state.use_checkers(["axe2"])
  expect outcome(state, ["menu"]) == ""
  state.record(Check { checker: "axe2", piece: "menu" }, [])
  expect outcome(state, ["menu"]) == "-menu"
}

test "a whole-page fault doesn't wait for the checkers" {
  var state = audit_by("axe")
  state.publish("/", page_with(1, "form! body"))
  expect outcome(state, []) == "+form"
}

test "a piece that's still published isn't called gone while a result could reopen it" {
  var state = audit_by("axe")
  state.publish("/", page_with(1, "footer!"))
  state.publish("/", page_with(2, "footer"))
  expect outcome(state, ["footer"]) == ""
  state.record(Check { checker: "axe", piece: "footer" }, [])
  expect outcome(state, ["footer"]) == "-footer"
}
