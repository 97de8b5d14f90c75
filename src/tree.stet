// A page's tree of elements.
import json

pub type ElementId = index of Tree.elements

// The elements are in document order, so the root is first, and a parent is before its children.
pub type Tree { pub readonly elements: List<Element> }

pub data Element {
  tag: Text,               // in lower case
  attrs: Map<Text, Text>,  // in order of name, with the names in lower case
  parent: ElementId?,
  position: Size,  // among its parent's elements, from 1
  children: List<Child> = [],
}

pub type Child = text(Text) | element(ElementId)

pub fn Tree.root(self) -> ElementId { ElementId.at(@elements, 0) }

// Returns the value of an attribute such as `role`, whose case doesn't matter. It's empty if the
// attribute is missing.
pub fn Element.keyword(self, name: Str) -> Text { (@attrs.get(name) else "").trim().lower_ascii() }

// Describes the element for people, as in `nav#menu` or `div.banner`.
pub fn Element.selector(self) -> Text {
  if @attrs.get("id") is some(id) { return "{@tag}#{id}" }
  if @attrs.get("name") is some(name) { return "{@tag}[name={name}]" }
  if @attrs.get("class")?.words().first() is some(class) { return "{@tag}.{class}" }
  @tag
}

pub fn Tree.read(root: json.Node) -> Tree {
  var tree = Tree { elements: [] }
  _ = tree.add(root, none, 1)
  tree
}

fn Tree.add(edit self, node: json.Node, parent: ElementId?, position: Size) -> ElementId {
  // A misspelled "children" would otherwise hide a whole branch from the checks.
  node.deny_unknown_names(["tag", "attrs", "children"])
  tag = node.at("tag").text(min: 1).lower_ascii()
  @elements.push(Element { tag, attrs: read_names(node.at("attrs")), parent, position })
  id = ElementId.at(@elements, @elements.size - 1)
  if not node.at("children").has_value() { return id }

  var children = List<Child>(), element_count = 0
  for child in node.at("children").items() {
    if child.as_text() is some(text) {
      children.push(:text(text))
    } else {
      element_count += 1
      children.push(:element(@add(child, id, element_count)))
    }
  }

  @elements[id].children = children
  id
}

// Reads an optional object of strings. As in HTML, neither the order of the names nor their case
// means anything, so both are made uniform.
pub fn read_names(node: json.Node) -> Map<Text, Text> {
  if not node.has_value() { return Map() }
  var pairs = List<(Text, Text)>()
  for member in node.entries() { pairs.push((member.name.lower_ascii(), member.value.text())) }
  pairs.sort()
  values = Map.of_pairs(pairs)
  if values.size < pairs.size { fail node.error("has the same name twice") }
  values
}
