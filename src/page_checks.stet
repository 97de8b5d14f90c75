// The checks that need a whole page, since a piece can pass them on one page and fail on another.
import unicode
import ./tree { Element, ElementId, Tree }

pub data Violation { element: ElementId, rule: Text, message: Text }

pub fn violations(page: Tree) -> List<Violation> {
  facts = Facts.of(page)
  facts.skipped_headings()
    + facts.unlabeled_fields()
    + facts.duplicate_ids()
    + facts.broken_references()
}

type Facts {
  page: read Tree,
  by_id: Map<Text, List<ElementId>>,      // as in a browser, each id's uses outside a template
  is_hidden: SideTable<ElementId, Bool>,  // by itself or by an ancestor
  has_text: SideTable<ElementId, Bool>,   // of the kind that could name a field
}

fn Facts.of(page: Tree) -> Facts {
  var by_id = Map<Text, List<ElementId>>()
  var is_hidden = SideTable<ElementId, Bool>.filled(page.elements, false)
  var in_template = SideTable<ElementId, Bool>.filled(page.elements, false)
  var in_value = SideTable<ElementId, Bool>.filled(page.elements, false)
  for id: ElementId, element in page.elements {
    is_hidden[id] = hides_itself(element) or (element.parent is some(parent) and is_hidden[parent])
    in_template[id] = element.parent is some(parent)
      and (in_template[parent] or page.elements[parent].tag == "template")
    in_value[id] =
      element.parent is some(parent) and (in_value[parent] or holds_values(page.elements[parent]))
    if element.attrs.get("id") is some(name) and not name.is_empty() and not in_template[id] {
      by_id.get_or_insert(name, []).push(id)
    }
  }

  var has_text = SideTable<ElementId, Bool>.filled(page.elements, false)
  for id: ElementId, element in reverse page.elements {
    if in_value[id] { continue }
    has_readable_content = element.tag != "template" and not holds_values(element)
    has_text[id] = says(element, "aria-label")
      or has_native_text(element)
      or (has_readable_content and element.children.any(child => match child {
        :text(text) => not is_blank(text)
        // A field's own name doesn't give text to the label around it.
        :element(inner) => has_text[inner]
          and not hides_itself(page.elements[inner])
          and not is_field(page.elements[inner])
      }))
  }

  Facts { page, by_id, is_hidden, has_text }
}

// What's inside these is a field's value or its options, and never says what the field is for.
fn holds_values(element: Element) -> Bool { element.tag is "select" | "textarea" | "datalist" }

fn is_blank(text: Str) -> Bool { unicode.trim(text).is_empty() }

fn says(element: Element, attribute: Str) -> Bool {
  element.attrs.get(attribute) is some(value) and not is_blank(value)
}

// Images and some buttons keep their text in an attribute, which means nothing on other elements.
fn has_native_text(element: Element) -> Bool {
  if element.tag != "input" {
    return element.tag is "img" | "area" and says(element, "alt")
  }

  match element.keyword("type") {
    "image" => says(element, "alt")
    "button" => says(element, "value")
    // With no value, a browser supplies a word.
    "submit" | "reset" => says(element, "value") or not element.attrs.has("value")
    else => false
  }
}

fn hides_itself(element: Element) -> Bool {
  element.attrs.has("hidden")
    or element.keyword("aria-hidden") == "true"
    or element.tag is "template" | "script" | "style" | "datalist"
}

fn Facts.find(self, id: Str) -> ElementId? { @by_id.get(id)?.first() }

// Those of WAI-ARIA 1.2 that aren't abstract.
const aria_roles: [Str] = [
  "alert", "alertdialog", "application", "article", "banner", "blockquote", "button", "caption",
  "cell", "checkbox", "code", "columnheader", "combobox", "complementary", "contentinfo",
  "definition", "deletion", "dialog", "directory", "document", "emphasis", "feed", "figure", "form",
  "generic", "grid", "gridcell", "group", "heading", "img", "insertion", "link", "list", "listbox",
  "listitem", "log", "main", "marquee", "math", "menu", "menubar", "menuitem", "menuitemcheckbox",
  "menuitemradio", "meter", "navigation", "none", "note", "option", "paragraph", "presentation",
  "progressbar", "radio", "radiogroup", "region", "row", "rowgroup", "rowheader", "scrollbar",
  "search", "searchbox", "separator", "slider", "spinbutton", "status", "strong", "subscript",
  "superscript", "switch", "tab", "table", "tablist", "tabpanel", "term", "textbox", "time",
  "timer", "toolbar", "tooltip", "tree", "treegrid", "treeitem",
]

fn is_known_role(word: Str) -> Bool {
  aria_roles.has(word) or word.starts_with("doc-") or word.starts_with("graphics-")
}

fn heading_level(element: Element) -> Int? {
  by_tag = ["h1", "h2", "h3", "h4", "h5", "h6"].find(element.tag).map(at => at + 1)

  // As in a browser, the first role that's known counts, or else the tag's.
  roles = element.keyword("role")
  is_heading = match roles.words().first_where(is_known_role) {
    some(role) => role == "heading"
    none => by_tag is not none
  }

  if not is_heading { return none }
  if element.keyword("aria-level").to_int() is some(level) and level >= 1 { return level }
  by_tag else 2  // This is ARIA's default.
}

fn Facts.skipped_headings(self) -> List<Violation> {
  var found = List<Violation>()

  // A menu's h2 often comes before the page's h1, so a page may begin at either level.
  _ = @follow_headings(@page.root(), 1, edit found)
  found
}

// Returns the level that the order goes on from after this element.
fn Facts.follow_headings(self, id: ElementId, before: Int, edit found: List<Violation>) -> Int {
  if @is_hidden[id] { return before }

  element = @page.elements[id]
  var level = heading_level(element) else before
  if level - 1 > before {
    message = "a heading of level {level} skips level {before + 1}"
    found.push(Violation { element: id, rule: "heading-order", message })
  }

  for child in element.children {
    if child is :element(inner) { level = @follow_headings(inner, level, edit found) }
  }

  // A reader only meets a closed dialog's headings by opening it.
  if element.tag == "dialog" and not element.attrs.has("open") { before } else { level }
}

fn is_field(element: Element) -> Bool {
  match element.tag {
    "select" | "textarea" => true
    "input" => element.keyword("type") is not "hidden" | "submit" | "reset" | "button" | "image"
    else => false
  }
}

// A button needs no label, but it takes the one around it from any field that comes later.
fn takes_label(element: Element) -> Bool {
  match element.tag {
    "button" | "meter" | "output" | "progress" | "select" | "textarea" => true
    "input" => element.keyword("type") != "hidden"
    else => false
  }
}

fn Facts.first_control_in(self, id: ElementId) -> ElementId? {
  element = @page.elements[id]
  if takes_label(element) { return id }
  if element.tag == "template" { return none }
  for child in element.children {
    if child is :element(inner) and @first_control_in(inner) is some(control) { return control }
  }

  none
}

fn Facts.targets_of_labels(self) -> Set<ElementId> {
  var targets = Set<ElementId>()
  for id: ElementId, element in @page.elements {
    if element.tag != "label" or @is_hidden[id] or not @has_text[id] { continue }
    target = if element.attrs.get("for") is some(name) {
      @find(name)
    } else {
      @first_control_in(id)
    }

    targets.add(target else continue)
  }

  targets
}

fn Facts.is_named_by_attribute(self, field: Element) -> Bool {
  names = field.attrs.get("aria-labelledby") else ""
  says(field, "aria-label")
    or says(field, "title")
    or names.words().any(name => @find(name) is some(id) and @has_text[id])
}

fn Facts.unlabeled_fields(self) -> List<Violation> {
  labeled = @targets_of_labels()
  var found = List<Violation>()
  for id: ElementId, element in @page.elements {
    if not is_field(element) or @is_hidden[id] { continue }
    if labeled.has(id) or @is_named_by_attribute(element) { continue }
    found.push(Violation { element: id, rule: "missing-label", message: "the field has no label" })
  }

  found
}

// Nothing says which use of an id is the wrong one, so each is reported.
fn Facts.duplicate_ids(self) -> List<Violation> {
  var found = List<Violation>()
  for name, users in @by_id {
    if users.size == 1 { continue }
    message = "another element has the id {name}"
    for element in users {
      found.push(Violation { element, rule: "duplicate-id", message })
    }
  }

  found
}

const reference_attributes: [Str] = [
  "aria-labelledby", "aria-describedby", "aria-controls", "aria-owns", "aria-activedescendant",
  "aria-details", "aria-flowto", "aria-errormessage",
]

// A script often adds a panel only when it's opened, or a message only when there's an error.
fn may_get_target_later(element: Element, attribute: Str) -> Bool {
  match attribute {
    "aria-controls" | "aria-owns" => {
      element.keyword("aria-expanded") == "false" or element.keyword("aria-selected") == "false"
    }
    "aria-errormessage" => element.keyword("aria-invalid") is "" | "false"
    else => false
  }
}

fn Facts.broken_references(self) -> List<Violation> {
  var found = List<Violation>()
  for id: ElementId, element in @page.elements {
    if @is_hidden[id] { continue }
    for attribute in reference_attributes {
      names = element.attrs.get(attribute) else continue
      if may_get_target_later(element, attribute) { continue }
      for name in names.words() {
        if @by_id.has(name) { continue }
        message = "{attribute} names {name}, which isn't on the page"
        found.push(Violation { element: id, rule: "broken-reference", message })
      }
    }
  }

  found
}
