// An ARIA attribute that refers to an element has to name an id that's on the page.
import ../tree { Element, ElementId }
import ./facts { Facts, Violation }

const reference_attributes: [Str] = [
  "aria-labelledby", "aria-describedby", "aria-controls", "aria-owns", "aria-activedescendant",
  "aria-details", "aria-flowto", "aria-errormessage",
]

pub fn broken_references(facts: Facts) -> List<Violation> {
  var found = List<Violation>()
  for id: ElementId, element in facts.page.elements {
    if facts.is_hidden[id] { continue }
    for attribute in reference_attributes {
      names = element.attrs.get(attribute) else continue
      if may_get_target_later(element, attribute) { continue }
      for name in names.words() {
        if facts.by_id.has(name) { continue }
        message = "{attribute} names {name}, which isn't on the page"
        found.push(Violation { element: id, rule: "broken-reference", message })
      }
    }
  }

  found
}

// A script often adds a panel only when it's opened, or a message only when there's an error.
fn may_get_target_later(element: Element, attribute: Str) -> Bool {
  match attribute {
    "aria-controls" | "aria-owns" => {
      element.keyword("aria-expanded") == "false" or element.keyword("aria-selected") == "false"
    }
    "aria-errormessage" => element.keyword("aria-invalid") is "" | "false"
    else => false
  }
}
