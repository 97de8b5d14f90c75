import ./samples { audit_by, low_contrast, page_with }

fn outcome(audit: Audit, open: [Text]) -> Text {
  due = changes(audit, Set.of(open))
  (due.opened.map(piece => "+{piece}") + due.gone.map(piece => "-{piece}")).join(" ")
}

fn with_faulty_menu() -> Audit {
  var audit = audit_by("axe wave")
  for url in ["/a", "/b"] { audit.publish(url, page_with(1, "menu")) }
  audit.record(Check { checker: "axe", piece: "menu" }, [low_contrast])
  audit
}

test "a shared fault has one finding, which lasts until the last page is fixed" {
  var audit = with_faulty_menu()
  expect outcome(audit, []) == "+menu"
  audit.publish("/a", page_with(2, "new-menu"))
  expect outcome(audit, ["menu"]) == ""
  audit.publish("/b", page_with(2, each("new-menu", "")))
  expect outcome(audit, ["menu"]) == "-menu"
}

test "a late result reopens nothing, but a new edition with the old piece does" {
  var audit = with_faulty_menu()
  for url in ["/a", "/b"] { audit.publish(url, page_with(2, "new-menu")) }
  audit.record(Check { checker: "wave", piece: "menu" }, [low_contrast])
  expect outcome(audit, []) == ""
  audit.publish("/a", page_with(3, "menu"))
  expect outcome(audit, []) == "+menu"
}

test "a finding outlasts its checker until the new one has answered" {
  var audit = with_faulty_menu()
  audit.use_checkers(["axe2"])
  expect outcome(audit, ["menu"]) == ""
  audit.record(Check { checker: "axe2", piece: "menu" }, [])
  expect outcome(audit, ["menu"]) == "-menu"
}

test "a whole-page fault doesn't wait for the checkers" {
  var audit = audit_by("axe")
  audit.publish("/", page_with(1, "form! body"))
  expect outcome(audit, []) == "+form"
}

test "a piece that's still published isn't called gone while a result could reopen it" {
  var audit = audit_by("axe")
  audit.publish("/", page_with(1, "footer!"))
  audit.publish("/", page_with(2, "footer"))
  expect outcome(audit, ["footer"]) == ""
  audit.record(Check { checker: "axe", piece: "footer" }, [])
  expect outcome(audit, ["footer"]) == "-footer"
}
