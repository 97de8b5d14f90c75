import ./drawings { Node, Palette }
import ./element_names { selector }
import ./samples { tree_of }

fn found(html: Str) -> List<Text> {
  page = tree_of("<body>{html}</body>")
  violations(page).map(one => {
    element = page.elements[one.element]
    "{one.rule} {selector(element.tag, element.attrs)}"
  })
}

test "a heading may go down one level, and up any number" {
  expect found("<nav><h2/></nav><h1/><h2/><h3/><h4/><footer><h2/></footer>") == []
  expect found("<main><h1/></main><footer><h3/><h4/></footer>") == ["heading-order h3"]
  expect found("<h3/>") == ["heading-order h3"]
}

test "a heading is what a screen reader takes for one" {
  expect found("<h1/><div hidden><h2/></div><h3/>") == ["heading-order h3"]
  expect found("<h1/><h4 aria-hidden=TRUE/><h5 role=presentation/>") == []
  expect found("<h1/><p role=heading/><h6 aria-level=3/>") == []
  expect found("<h1 aria-level={Int.max_value()}/><h6/>") == ["heading-order h1"]
}

test "a heading with an unknown role, or a list of roles, keeps its place in the order" {
  expect found("<h1>a</h1><h4 role={each("title", "heading+none")}>b</h4>") == ["heading-order h4"]
  expect found("<h1/><h2 role=title/><h3/>") == []
}

test "after a closed dialog, the headings go on from the level before it" {
  expect found("<h1/><dialog><h2/></dialog><h3/>") == ["heading-order h3"]
  expect found("<h1/><h2/><h3/><dialog><h2/></dialog><h4/>") == []
  expect found("<h1/><dialog open><h2/></dialog><h3/>") == []
}

test "a closed dialog's own content is still checked" {
  expect found("<h1/><h2/><dialog><h3/><h5/><input/></dialog>")
    == ["heading-order h5", "missing-label input"]
}

test "each way to label a field is accepted" {
  expect found(
    each(
      "<header><label for=q>Search</label></header><form><input id=q/></form>",
      "<label><b>Name</b><input type=hidden/><span><input/></span></label>",
      "<label><img alt=Search/><input/></label>",
      "<textarea aria-label=Reason/>",
      "<select title=Year/>",
      "<input aria-labelledby=a+b/><p id=a/><p id=b hidden>Name</p>",
    )
  ) == []
}

test "a button or a hidden field needs no label" {
  expect found("<input type=Submit/><input type=hidden/><div hidden><select/></div>") == []
}

test "a label that a reader wouldn't hear doesn't count" {
  expect found(
    each(
      "<select id=q placeholder=Year/>",
      "<select id=q aria-label=+/>",
      "<label for=q> \u{a0}</label><select id=q/>",
      "<label for=q hidden>Year</label><select id=q/>",
      "<label for=q><b aria-hidden=true>*</b></label><select id=q/>",
      "<label for=other>Year<select id=q/></label>",
      "<label><select id=q><option>2027</option></select></label>",
      "<label>Date<input/><select id=q/></label>",
      "<select id=q aria-labelledby=a/><p id=a/>",
    )
  ) == ["missing-label select#q"]
}

test "a search field may be labeled by its button, as in W3C's technique ARIA16" {
  expect found("<input aria-labelledby=go/><input id=go type=submit value=Search/>") == []
}

test "an alt on an icon that isn't an image labels nothing" {
  expect found("<label for=q><i class=search alt=Search/></label><input id=q/>")
    == ["missing-label input#q"]
}

test "a label around several controls only labels the first, even if that needs no label" {
  first = each("<button/>", "<input type=submit/>", "<meter/>", "<output/>", "<progress/>")
  expect found("<label>Search{first}<input id=q/></label>") == ["missing-label input#q"]
}

test "a template's content neither labels a field nor stands in for one" {
  expect found("<template><p id=a>Name</p></template><input aria-labelledby=a/>")
    == ["missing-label input", "broken-reference input"]
  expect found("<template id=a>Name</template><input aria-labelledby=a/>")
    == ["missing-label input"]
  expect found("<label>Name<template><input/></template><input/></label>") == []
  expect found("<template><input id=q/></template><label for=q>Name</label><input id=q/>") == []
}

test "a field's own content isn't its label" {
  expect found("<select id=c aria-labelledby=c><option>UK</option></select>")
    == ["missing-label select#c"]
  expect found("<textarea id=c aria-labelledby=c>hi</textarea>") == ["missing-label textarea#c"]
  expect found("<label><input list=l/><datalist id=l><option>Leeds</option></datalist></label>")
    == ["missing-label input"]
}

test "each use of a repeated id is reported" {
  expect found("<nav id=a/><p id=b/><footer id=a/>")
    == ["duplicate-id nav#a", "duplicate-id footer#a"]
}

test "an id inside a template is no repeat, but the template's own is" {
  expect found("<template><span id=n/></template><span id=n/>") == []
  expect found("<template id=n/><span id=n/>") == ["duplicate-id template#n", "duplicate-id span#n"]
}

test "a reference has to lead somewhere on the page" {
  expect found("<nav aria-describedby=tip/><footer id=tip/>") == []
  expect found("<input aria-labelledby=tip/>") == ["missing-label input", "broken-reference input"]
}

test "a button that controls nothing on the page has a broken reference" {
  expect found("<button aria-controls=nope>Menu</button>") == ["broken-reference button"]
}

// A slow model of the checks, from NOTES.md and HTML's rules. It reads the page as it was drawn,
// and shares nothing with the real checks, not even the Tree.
data Spot { number: Int, node: Node, above: List<Int> }  // `above` has the ancestors' numbers
data Model { spots: List<Spot> = [] }                    // in document order

fn Model.add(edit self, node: Node, above: [Int]) {
  number = @spots.size
  @spots.push(Spot { number, node, above })
  for child in node.children {
    if child is :node(inner) { @add(inner, above + [number]) }
  }
}

fn Spot.attribute(self, name: Str) -> Text { @node.attrs.get(name) else "" }
fn Spot.setting(self, name: Str) -> Text { @attribute(name).trim().lower_ascii() }

fn Spot.hides(self) -> Bool {
  @node.attrs.has("hidden")
    or @setting("aria-hidden") == "true"
    or @node.tag is "template" | "script" | "style" | "datalist"
}

fn Spot.needs_label(self) -> Bool {
  needs_none: [Str] = ["hidden", "submit", "reset", "button", "image"]
  @node.tag is "select" | "textarea"
    or (@node.tag == "input" and not needs_none.has(@setting("type")))
}

fn Spot.can_have_label(self) -> Bool {
  @node.tag is "button" | "meter" | "output" | "progress" | "select" | "textarea"
    or (@node.tag == "input" and @setting("type") != "hidden")
}

// Follows HTML-AAM, which says for each kind of element where a browser looks for its name.
fn Spot.name_by_attributes(self) -> Text {
  kind = if @node.tag == "input" { "input {@setting("type")}" } else { @node.tag }
  native: Text = match kind {
    "img" | "area" | "input image" => @attribute("alt")
    "input button" => @attribute("value")
    "input submit" => @node.attrs.get("value") else "Submit"
    "input reset" => @node.attrs.get("value") else "Reset"
    else => ""
  }

  @attribute("aria-label") + native
}

// The roles of WAI-ARIA 1.2, in the groups of its section 5.3.
const abstract_roles = "command composite input landmark range roletype section sectionhead select "
  + "structure widget window"

const widget_roles = "button checkbox gridcell link menuitem menuitemcheckbox menuitemradio option "
  + "progressbar radio scrollbar searchbox separator slider spinbutton switch tab tabpanel textbox "
  + "treeitem combobox grid listbox menu menubar radiogroup tablist tree treegrid"

const structure_roles = "application article blockquote caption cell code columnheader definition "
  + "deletion directory document emphasis feed figure generic group heading img insertion list "
  + "listitem math meter none note paragraph presentation row rowgroup rowheader strong subscript "
  + "superscript table term time toolbar tooltip"

const landmark_roles = "banner complementary contentinfo form main navigation region search"
const live_and_window_roles = "alert log marquee status timer alertdialog dialog"
const usable_roles = "{widget_roles} {structure_roles} {landmark_roles} {live_and_window_roles}"

// It's empty if a screen reader knows none of the element's roles.
fn Spot.role(self) -> Text {
  for word in @setting("role").words() {
    if usable_roles.words().has(word) or word.cut('-') is ("doc" | "graphics", some(_)) {
      return word
    }
  }

  ""
}

fn Spot.level(self) -> Int? {
  is_h = @node.tag.size == 2 and @node.tag[0] == 'h' and '1' <= @node.tag[1] <= '6'
  if @role() != "heading" and not (is_h and @role() == "") { return none }
  stated = @setting("aria-level").to_int() else 0
  if stated > 0 { stated } else if is_h { Int(@node.tag[1] - '0') } else { 2 }
}

// Every attribute of WAI-ARIA 1.2 whose value is an id or a list of ids.
const id_attributes =
  "aria-activedescendant aria-controls aria-describedby aria-details aria-errormessage "
    + "aria-flowto aria-labelledby aria-owns"

// The attributes whose targets have to be on the page already.
fn Spot.binding_references(self) -> List<Text> {
  var excused = List<Text>()
  if @setting("aria-expanded") == "false" or @setting("aria-selected") == "false" {
    excused.extend(["aria-controls", "aria-owns"])
  }

  if @setting("aria-invalid") == "" or @setting("aria-invalid") == "false" {
    excused.push("aria-errormessage")
  }

  @node.attrs.keys().filter(name => id_attributes.words().has(name) and not excused.has(name))
}

fn is_audible(text: Str) -> Bool { text.chars.any(c => c is not ' ' | '\u{a0}') }

fn Model.is_shown(self, spot: Spot) -> Bool {
  (spot.above + [spot.number]).all(at => not @spots[at].hides())
}

// A reader who has come to `later` has only opened the dialogs that it's inside.
fn Model.is_met_before(self, spot: Spot, later: Spot) -> Bool {
  @is_shown(spot) and (spot.above + [spot.number]).all(at => {
    @spots[at].node.tag != "dialog" or @spots[at].node.attrs.has("open") or later.above.has(at)
  })
}

// A browser keeps a template's content out of the page.
fn Model.in_page(self) -> List<Spot> {
  @spots.filter(spot => spot.above.all(at => @spots[at].node.tag != "template"))
}

fn Model.with_id(self, id: Str) -> Spot? {
  if id == "" { none } else { @in_page().first_where(spot => spot.attribute("id") == id) }
}

// Whether any of these elements holds what a visitor may enter or choose.
fn Model.any_holds_values(self, numbers: [Int]) -> Bool {
  numbers.any(at => @spots[at].node.tag is "select" | "textarea" | "datalist")
}

fn Model.has_words(self, top: Spot) -> Bool {
  @in_page().any(spot => {
    path = spot.above + [spot.number]
    start = path.find(top.number) else return false
    is_heard = path[start + 1..].all(at => not @spots[at].hides() and not @spots[at].needs_label())
    has_own_text = spot.node.tag != "template"
      and not @any_holds_values(path)
      and spot.node.children.any(child => child is :text(text) and is_audible(text))
    has_name = not @any_holds_values(spot.above) and is_audible(spot.name_by_attributes())
    is_heard and (has_own_text or has_name)
  })
}

fn Model.control_of(self, label: Spot) -> Spot? {
  if label.node.attrs.has("for") { return @with_id(label.attribute("for")) }
  @in_page().first_where(spot => spot.above.has(label.number) and spot.can_have_label())
}

fn Model.is_labeled(self, field: Spot) -> Bool {
  labels = @spots.filter(spot => spot.node.tag == "label" and @is_shown(spot))
  is_audible(field.attribute("aria-label") + field.attribute("title"))
    or labels.any(label => @control_of(label)?.number == field.number and @has_words(label))
    or field.attribute("aria-labelledby")
      .words()
      .any(id => @with_id(id) is some(named) and @has_words(named))
}

fn Model.broken_rules(self, spot: Spot) -> List<Text> {
  var rules = List<Text>()
  id = spot.attribute("id")
  users = @in_page().filter(other => other.attribute("id") == id)
  if id != "" and users.size > 1 and users.any(user => user.number == spot.number) {
    rules.push("duplicate-id")
  }

  if not @is_shown(spot) { return rules }
  earlier = @spots[..spot.number]
    .filter(other => @is_met_before(other, spot))
    .filter_map(one => one.level())
  if spot.level() is some(level) and level > (earlier.last() else 1) + 1 {
    rules.push("heading-order")
  }

  if spot.needs_label() and not @is_labeled(spot) { rules.push("missing-label") }
  for name in spot.binding_references().map(one => spot.attribute(one)).join(" ").words() {
    if @with_id(name) is none { rules.push("broken-reference") }
  }

  rules
}

fn expect_same_as_model(page: Node) {
  var model = Model {}
  model.add(page, [])
  expected = model.spots.flat_map(spot => model.broken_rules(spot).map(rule => (spot.number, rule)))
  expect violations(page.tree()).map(one => (Int(one.element), one.rule)).sorted()
    == expected.sorted()
}

const outlines = Palette {
  tags: ["h1", "h2", "h3", "h4", "h5", "h6", "hr", "div", "div", "p", "template", "script"],
  attrs: [
    "role=heading", "role= Heading", "role=none", "role=", "aria-level=1", "aria-level= 3",
    "aria-level=7", "aria-level=0", "aria-level=x", "hidden", "aria-hidden=True",
    "aria-hidden=false", "id=a", "id=A", "id=", "aria-describedby=a", "role=title",
    "role=heading none", "role=none heading", "role=section\tHEADING", "role=doc-subtitle",
  ],
  texts: ["Tax"],
}

const dialogs = Palette {
  tags: ["h1", "h2", "h3", "h4", "dialog", "dialog", "dialog", "div", "template"],
  attrs: ["open", "open=false", "role=dialog", "role=heading", "hidden", "id=a", "id=b", "class=x"],
  texts: ["Cookies"],
}

const forms = Palette {
  tags: [
    "label", "label", "label", "label", "input", "input", "input", "select", "textarea", "button",
    "meter", "output", "progress", "div", "div", "img", "template", "style",
  ],
  attrs: [
    "id=a",
    "id=a",
    "id=b",
    "id=",
    "for=a",
    "for=a",
    "for=b",
    "for=",
    "aria-labelledby=a",
    "aria-labelledby=b  a",
    "aria-describedby=b",
    "aria-label=Name",
    "aria-label= ",
    "title=Name",
    "title=",
    "alt=Name",
    "value=Name",
    "value=",
    "placeholder=Name",
    "type=text",
    "type=Hidden",
    "type=submit",
    "type=reset",
    "type=button",
    "type=image",
    "hidden",
    "aria-hidden=true",
  ],
  texts: ["Name", "Name", " \u{a0}"],
}

const choices = Palette {
  tags: [
    "form", "label", "label", "input", "input", "select", "textarea", "datalist", "option", "img",
    "h3",
  ],
  attrs: [
    "id=a",
    "id=a",
    "id=b",
    "for=a",
    "for=b",
    "aria-labelledby=a",
    "aria-labelledby=a",
    "aria-labelledby=b a",
    "aria-label=Name",
    "title=Name",
    "alt=Name",
    "type=submit",
  ],
  texts: ["Leeds"],
}

const widgets = Palette {
  tags: ["button", "button", "div", "div", "ul", "template"],
  attrs: [
    "id=a", "id=b", "aria-activedescendant=a", "aria-controls=a", "aria-controls=b  a",
    "aria-controls=", "aria-describedby=b", "aria-details=A", "aria-errormessage=a",
    "aria-flowto=a b", "aria-labelledby=a", "aria-owns=b", "aria-expanded=false",
    "aria-expanded=true", "aria-selected=false", "aria-invalid=true", "aria-invalid=false",
    "hidden", "aria-hidden=true",
  ],
  texts: ["Menu"],
}

test "the checks agree with a model on drawn lists and text areas" (seed: Int) {
  for page in choices.draw_pages(seed) { expect_same_as_model(page) }
}

test "words that would label a field in a div don't in a select, a textarea or a datalist" {
  words =
    each("Year", "<b>Year</b>", "<b aria-label=Year/>", "<img alt=Year/>", "<input type=reset/>")
  route = each(
    "<input id=q aria-labelledby=a/><BOX id=a>{words}</BOX>",
    "<input id=q aria-labelledby=a/><p id=a><BOX>{words}</BOX></p>",
    "<input id=q aria-labelledby=a/><BOX><option id=a>{words}</option></BOX>",
    "<input id=q aria-labelledby=a/><BOX><optgroup><option id=a>{words}</option></optgroup></BOX>",
    "<input id=q aria-labelledby=a/><BOX><option id=a aria-label=Year/></BOX>",
    "<input id=q/><label for=q><BOX>{words}</BOX></label>",
    "<input id=q/><BOX><label for=q>{words}</label></BOX>",
    "<label><input id=q/><BOX>{words}</BOX></label>",
  )

  box = each("div", "select", "textarea", "datalist")
  expect found(route.replace("BOX", box)).has("missing-label input#q") == (box != "div")
}

test "the checks agree with a model on drawn widgets" (seed: Int) {
  for page in widgets.draw_pages(seed) { expect_same_as_model(page) }
}

test "the checks agree with the model on which references count, in each state of an element" {
  states: List<Text?> = [none, "", " \t", "false", "\n FALSE ", "true", "spelling", "false true"]
  for name in "{id_attributes} aria-label aria-current for".words() {
    for expanded in states {
      for selected in states {
        for invalid in states {
          var attrs = Map<Text, Text>.of_pairs([(name, "nope")])
          if expanded is some(value) { attrs["aria-expanded"] = value }
          if selected is some(value) { attrs["aria-selected"] = value }
          if invalid is some(value) { attrs["aria-invalid"] = value }
          expect_same_as_model(Node { tag: "div", attrs, children: [] })
        }
      }
    }
  }
}

test "the checks agree with a model on drawn headings" (seed: Int) {
  for page in outlines.draw_pages(seed) { expect_same_as_model(page) }
}

test "the checks agree with the model on each role, alone and in a list" {
  // The first few came after WAI-ARIA 1.2.
  others =
    "comment image mark sectionheader title h2 doc docs-tip doc- doc-tip graphics graphics-symbol"
  for role in "{usable_roles} {abstract_roles} {others}".words() {
    for form in ["ROLE", " ROLE\n", "ROLE heading", "heading ROLE", "title\tROLE  none", "x-ROLE"] {
      for written in [form.replace("ROLE", role), form.replace("ROLE", role).upper_ascii()] {
        for tag in ["h4", "p"] {
          attrs = Map<Text, Text>.of_pairs([("aria-level", "3"), ("role", written)])
          expect_same_as_model(Node { tag, attrs, children: [] })
        }
      }
    }
  }
}

test "the checks agree with a model on drawn dialogs and templates" (seed: Int) {
  for page in dialogs.draw_pages(seed) { expect_same_as_model(page) }
}

test "the checks agree with a model on drawn forms" (seed: Int) {
  for page in forms.draw_pages(seed) { expect_same_as_model(page) }
}

test "the checks agree with the model on which attributes give an element words" {
  for tag in forms.tags + ["area", "datalist", "i"] {
    for kind in ["", "text", "hidden", "Submit", "reset", "button", "image"] {
      for (name, value) in [
        ("alt", "Go"),
        ("alt", " "),
        ("value", "Go"),
        ("value", ""),
        ("x", "Go"),
      ] {
        attrs = Map<Text, Text>.of_pairs([("id", "a"), ("type", kind), (name, value)])
        namer = Node { tag, attrs, children: [] }
        field = Node { tag: "input", attrs: Map.of_pairs([("aria-labelledby", "a")]), children: [] }
        expect_same_as_model(Node {
          tag: "form",
          attrs: Map(),
          children: [:node(namer), :node(field)],
        })
      }
    }
  }
}
