import ./samples { tree_of }

fn found(html: Str) -> List<Text> {
  page = tree_of("<body>{html}</body>")
  violations(page).map(one => "{one.rule} {page.elements[one.element].selector()}")
}

test "a heading may go down one level, and up any number" {
  expect found("<nav><h2/></nav><h1/><h2/><h3/><h4/><footer><h2/></footer>") == []
  expect found("<main><h1/></main><footer><h3/><h4/></footer>") == ["heading-order h3"]
  expect found("<h3/>") == ["heading-order h3"]
}

test "a heading is what a screen reader takes for one" {
  expect found("<h1/><div hidden><h2/></div><h3/>") == ["heading-order h3"]
  expect found("<h1/><h4 aria-hidden=TRUE/><h5 role=presentation/>") == []
  expect found("<h1/><p role=heading/><h6 aria-level=3/>") == []
  expect found("<h1 aria-level={Int.max_value()}/><h6/>") == ["heading-order h1"]
}

test "each way to label a field is accepted" {
  expect found(
    each(
      "<header><label for=q>Search</label></header><form><input id=q/></form>",
      "<label><b>Name</b><input type=hidden/><span><input/></span></label>",
      "<label><img alt=Search/><input/></label>",
      "<textarea aria-label=Reason/>",
      "<select title=Year/>",
      "<input aria-labelledby=a+b/><p id=a/><p id=b hidden>Name</p>",
    )
  ) == []
}

test "a button or a hidden field needs no label" {
  expect found("<input type=Submit/><input type=hidden/><div hidden><select/></div>") == []
}

test "a label that a reader wouldn't hear doesn't count" {
  expect found(
    each(
      "<select id=q placeholder=Year/>",
      "<select id=q aria-label=+/>",
      "<label for=q> \u{a0}</label><select id=q/>",
      "<label for=q hidden>Year</label><select id=q/>",
      "<label for=q><b aria-hidden=true>*</b></label><select id=q/>",
      "<label for=other>Year<select id=q/></label>",
      "<label><select id=q><option>2027</option></select></label>",
      "<label>Date<input/><select id=q/></label>",
      "<select id=q aria-labelledby=a/><p id=a/>",
    )
  ) == ["missing-label select#q"]
}

test "each use of a repeated id is reported" {
  expect found("<nav id=a/><p id=b/><footer id=a/>")
    == ["duplicate-id nav#a", "duplicate-id footer#a"]
}

test "a reference has to lead somewhere on the page" {
  expect found("<nav aria-describedby=tip/><footer id=tip/>") == []
  expect found("<input aria-labelledby=tip/>") == ["missing-label input", "broken-reference input"]
}
