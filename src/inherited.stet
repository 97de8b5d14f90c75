// The settings that an element inherits from its ancestors.
import json
import ./tree { Element, ElementId, Tree }

// Where an inner value doesn't replace an outer one, both are kept. Two styles may each set another
// property, and nothing inside a hidden element can show itself again.
type Inheritance = nearest | every_value | not_inherited

fn inheritance(attribute: Str) -> Inheritance {
  match attribute {
    "lang" | "xml:lang" | "dir" | "contenteditable" => :nearest
    "hidden" | "aria-hidden" | "inert" | "disabled" | "aria-disabled" => :every_value
    "class" | "style" | "bgcolor" => :every_value
    else => if switches_theme(attribute) { :every_value } else { :not_inherited }
  }
}

fn keeps_every_value(attribute: Str) -> Bool { inheritance(attribute) is :every_value }

// Each CSS framework has a name of its own, such as data-bs-theme or data-color-mode.
fn switches_theme(attribute: Str) -> Bool {
  attribute.starts_with("data-") and (attribute.contains("theme") or attribute.contains("color"))
}

// What one element inherits, as JSON. `nesting` says which ancestors gave which attributes, since a
// black bgcolor around a white style doesn't look like the reverse. It's none if `values` tells.
pub data Inherited { values: Text, nesting: Text? }

fn Inherited.size(self) -> Int { @values.size + (@nesting?.size else 0) }

// Returns what each of the `wanted` elements inherits. It gives up as soon as those exceed
// `max_bytes` together, since a small page can hand a long value down to thousands of them.
pub fn of_each(page: Tree, wanted: Set<ElementId>, max_bytes: Int) -> Map<ElementId, Inherited>? {
  var walk = Walk { room: max_bytes }
  walk.visit(page, wanted, page.root())
  if walk.room < 0 { none } else { walk.found }
}

// One set of values is changed on the way down and back up, so no element needs a copy of it.
type Walk {
  room: Int,                              // in bytes, for the rest of `found`
  values: Map<Text, List<Text>> = Map(),  // the ancestors', by attribute, from the outermost
  nesting: List<List<Text>> = [],         // their names that keep every value, if they have any
  found: Map<ElementId, Inherited> = Map(),
}

fn Walk.visit(edit self, page: Tree, wanted: Set<ElementId>, id: ElementId) {
  if @room < 0 { return }
  if wanted.has(id) {
    written = Inherited { values: @values_in_force(), nesting: @nesting_if_needed() }
    @room -= written.size()
    @found[id] = written
  }

  element = page.elements[id]
  @enter(element)
  for child in element.children {
    if child is :element(inner) { @visit(page, wanted, inner) }
  }

  @leave(element)
}

fn Walk.enter(edit self, element: Element) {
  for attribute, value in element.attrs {
    if inheritance(attribute) is :not_inherited { continue }
    @values.get_or_insert(attribute, []).push(value)
  }

  names =
    element.attrs.filter_map((name, _) => if keeps_every_value(name) { copy name } else { none })
  if not names.is_empty() { @nesting.push(names) }
}

fn Walk.leave(edit self, element: Element) {
  for attribute, _ in element.attrs {
    edit values = @values.get(attribute) else continue
    _ = values.pop()
    if values.is_empty() { @values.swap_remove(attribute) }
  }

  if element.attrs.any((name, _) => keeps_every_value(name)) { _ = @nesting.pop() }
}

fn Walk.values_in_force(self) -> Text {
  var out = json.Encoder.new()
  out.open_object()
  for attribute in @values.keys().sorted() {
    values = @values[attribute]
    in_force = if inheritance(attribute) is :nearest { values.last_items(1) } else { values[..] }
    out.add_name(attribute)
    out.open_list()
    for value in in_force { out.add_text(value) }
    out.close_list()
  }

  out.close_object()
  out.finish()
}

fn Walk.nesting_if_needed(self) -> Text? {
  if @nesting.size < 2 or @values.count((name, _) => keeps_every_value(name)) < 2 { return none }
  json.encode(@nesting)
}
