// A page's headings may only go down one level at a time.
import ../tree { Element, ElementId }
import ./facts { Facts, Violation }

pub fn skipped_headings(facts: Facts) -> List<Violation> {
  var found = List<Violation>()

  // A menu's h2 often comes before the page's h1, so a page may begin at either level.
  _ = follow_headings(facts, facts.page.root(), 1, edit found)
  found
}

// Returns the level that the order goes on from after this element.
fn follow_headings(facts: Facts, id: ElementId, before: Int, edit found: List<Violation>) -> Int {
  if facts.is_hidden[id] { return before }

  element = facts.page.elements[id]
  var level = heading_level(element) else before
  if level - 1 > before {
    message = "a heading of level {level} skips level {before + 1}"
    found.push(Violation { element: id, rule: "heading-order", message })
  }

  for child in element.children {
    if child is :element(inner) { level = follow_headings(facts, inner, level, edit found) }
  }

  // A reader only meets a closed dialog's headings by opening it.
  if element.tag == "dialog" and not element.attrs.has("open") { before } else { level }
}

fn heading_level(element: Element) -> Int? {
  by_tag = ["h1", "h2", "h3", "h4", "h5", "h6"].find(element.tag).map(at => at + 1)

  // As in a browser, the first role that's known counts, or else the tag's. It's meant to differ
  // from `kind_of` in cuts.stet, which says why.
  roles = element.keyword("role")
  is_heading = match roles.words().first_where(is_known_role) {
    some(role) => role == "heading"
    none => by_tag is not none
  }

  if not is_heading { return none }
  if element.keyword("aria-level").to_int() is some(level) and level >= 1 { return level }
  by_tag else 2  // This is ARIA's default.
}

fn is_known_role(word: Str) -> Bool {
  aria_roles.has(word) or word.starts_with("doc-") or word.starts_with("graphics-")
}

// Those of WAI-ARIA 1.2 that aren't abstract.
const aria_roles: [Str] = [
  "alert", "alertdialog", "application", "article", "banner", "blockquote", "button", "caption",
  "cell", "checkbox", "code", "columnheader", "combobox", "complementary", "contentinfo",
  "definition", "deletion", "dialog", "directory", "document", "emphasis", "feed", "figure", "form",
  "generic", "grid", "gridcell", "group", "heading", "img", "insertion", "link", "list", "listbox",
  "listitem", "log", "main", "marquee", "math", "menu", "menubar", "menuitem", "menuitemcheckbox",
  "menuitemradio", "meter", "navigation", "none", "note", "option", "paragraph", "presentation",
  "progressbar", "radio", "radiogroup", "region", "row", "rowgroup", "rowheader", "scrollbar",
  "search", "searchbox", "separator", "slider", "spinbutton", "status", "strong", "subscript",
  "superscript", "switch", "tab", "table", "tablist", "tabpanel", "term", "textbox", "time",
  "timer", "toolbar", "tooltip", "tree", "treegrid", "treeitem",
]
