// What several of the checks need to know about a page, and what each of them finds.
import ../tree { Element, ElementId, Tree }

pub data Violation { element: ElementId, rule: Text, message: Text }

pub data Facts {
  page: read Tree,
  by_id: Map<Text, List<ElementId>>,      // as in a browser, each id's uses outside a template
  is_hidden: SideTable<ElementId, Bool>,  // by itself or by an ancestor
}

pub fn Facts.of(page: Tree) -> Facts {
  Facts { page, by_id: uses_of_ids(page), is_hidden: hidden_elements(page) }
}

pub fn Facts.find(self, id: Str) -> ElementId? { @by_id.get(id)?.first() }

fn uses_of_ids(page: Tree) -> Map<Text, List<ElementId>> {
  in_template = inside(page, element => element.tag == "template")
  var by_id = Map<Text, List<ElementId>>()
  for id: ElementId, element in page.elements {
    if element.attrs.get("id") is some(name) and not name.is_empty() and not in_template[id] {
      by_id.get_or_insert(name, []).push(id)
    }
  }

  by_id
}

fn hidden_elements(page: Tree) -> SideTable<ElementId, Bool> {
  var is_hidden = SideTable<ElementId, Bool>.filled(page.elements, false)
  for id: ElementId, element in page.elements {
    is_hidden[id] = hides_itself(element) or (element.parent is some(parent) and is_hidden[parent])
  }

  is_hidden
}

pub fn hides_itself(element: Element) -> Bool {
  element.attrs.has("hidden")
    or element.keyword("aria-hidden") == "true"
    or element.tag is "template" | "script" | "style" | "datalist"
}

// Returns whether each element has an ancestor that `is_container` accepts.
pub fn inside(page: Tree, is_container: fn(Element) -> Bool) -> SideTable<ElementId, Bool> {
  var is_inside = SideTable<ElementId, Bool>.filled(page.elements, false)
  for id: ElementId, element in page.elements {
    is_inside[id] =
      element.parent is some(parent) and (is_inside[parent] or is_container(page.elements[parent]))
  }

  is_inside
}
