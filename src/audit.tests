import ./samples { audit_by, low_contrast, page_with }

test "a page is pending until every checker has answered for every piece" {
  var audit = audit_by("axe wave")
  page = page_with(1, "menu body")
  for checker in ["axe", "wave"] {
    for piece in ["menu", "body"] {
      expect audit.verdict(page) == :pending
      audit.record(Check { checker, piece }, [])
    }
  }

  expect audit.verdict(page) == :passed
  audit.use_checkers(["axe", "wave", "new"])
  expect audit.verdict(page) == :pending
}

test "a page fails as soon as one fault is known" {
  var audit = audit_by("axe wave")
  audit.record(Check { checker: "wave", piece: "menu" }, [low_contrast])
  expect audit.verdict(page_with(1, "menu body")) == :failed
  expect audit.verdict(page_with(1, "form! body")) == :failed
}

test "an old edition doesn't bring a withdrawn page back" {
  var audit = audit_by("axe")
  audit.publish("/", page_with(2, ""))
  audit.publish("/", page_with(each(1, 2), "menu"))
  expect audit.verdict(audit.pages["/"]) == :withdrawn
}
