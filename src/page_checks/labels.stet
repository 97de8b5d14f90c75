// Each field needs a label that has text.
import unicode
import ../tree { Element, ElementId, Tree }
import ./facts { Facts, Violation, hides_itself, inside }

// For each element, whether it has text of the kind that could label a field.
type HasText = SideTable<ElementId, Bool>

pub fn unlabeled_fields(facts: Facts) -> List<Violation> {
  has_text = elements_with_text(facts.page)
  labeled = targets_of_labels(facts, has_text)
  var found = List<Violation>()
  for id: ElementId, element in facts.page.elements {
    if not is_field(element) or facts.is_hidden[id] { continue }
    if labeled.has(id) or is_named_by_attribute(facts, has_text, element) { continue }
    found.push(Violation { element: id, rule: "missing-label", message: "the field has no label" })
  }

  found
}

fn is_field(element: Element) -> Bool {
  match element.tag {
    "select" | "textarea" => true
    "input" => element.keyword("type") is not "hidden" | "submit" | "reset" | "button" | "image"
    else => false
  }
}

fn is_named_by_attribute(facts: Facts, has_text: HasText, field: Element) -> Bool {
  names = field.attrs.get("aria-labelledby") else ""
  says(field, "aria-label")
    or says(field, "title")
    or names.words().any(name => facts.find(name) is some(id) and has_text[id])
}

fn targets_of_labels(facts: Facts, has_text: HasText) -> Set<ElementId> {
  var targets = Set<ElementId>()
  for id: ElementId, element in facts.page.elements {
    if element.tag != "label" or facts.is_hidden[id] or not has_text[id] { continue }
    target = if element.attrs.get("for") is some(name) {
      facts.find(name)
    } else {
      first_control_in(facts.page, id)
    }

    targets.add(target else continue)
  }

  targets
}

fn first_control_in(page: Tree, id: ElementId) -> ElementId? {
  element = page.elements[id]
  if takes_label(element) { return id }
  if element.tag == "template" { return none }
  for child in element.children {
    if child is :element(inner) and first_control_in(page, inner) is some(control) {
      return control
    }
  }

  none
}

// A button needs no label, but it takes the one around it from any field that comes later.
fn takes_label(element: Element) -> Bool {
  match element.tag {
    "button" | "meter" | "output" | "progress" | "select" | "textarea" => true
    "input" => element.keyword("type") != "hidden"
    else => false
  }
}

// It goes backward, so that an element's children are judged before it is.
fn elements_with_text(page: Tree) -> HasText {
  in_value = inside(page, holds_values)
  var has_text = HasText.filled(page.elements, false)
  for id: ElementId, element in reverse page.elements {
    has_text[id] = not in_value[id] and has_label_text(page, element, has_text)
  }

  has_text
}

// An element's text is in its own attributes, or in content that would be read out as its name.
fn has_label_text(page: Tree, element: Element, has_text: HasText) -> Bool {
  if says(element, "aria-label") or has_native_text(element) { return true }
  if element.tag == "template" or holds_values(element) { return false }
  element.children.any(child => match child {
    :text(text) => not is_blank(text)
    :element(inner) => has_text[inner] and passes_text_up(page.elements[inner])
  })
}

// Hidden text isn't read out, and a field's own name doesn't give text to the label around it.
fn passes_text_up(element: Element) -> Bool { not hides_itself(element) and not is_field(element) }

// What's inside these is a field's value or its options, and never says what the field is for.
fn holds_values(element: Element) -> Bool { element.tag is "select" | "textarea" | "datalist" }

// Images and some buttons keep their text in an attribute, which means nothing on other elements.
fn has_native_text(element: Element) -> Bool {
  if element.tag != "input" {
    return element.tag is "img" | "area" and says(element, "alt")
  }

  match element.keyword("type") {
    "image" => says(element, "alt")
    "button" => says(element, "value")
    // With no value, a browser supplies a word.
    "submit" | "reset" => says(element, "value") or not element.attrs.has("value")
    else => false
  }
}

fn says(element: Element, attribute: Str) -> Bool {
  element.attrs.get(attribute) is some(value) and not is_blank(value)
}

fn is_blank(text: Str) -> Bool { unicode.trim(text).is_empty() }
