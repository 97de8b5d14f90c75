// A page's tree of elements.
import json

pub type ElementId = index of Tree.elements

// The elements are in document order, so the root is first, and a parent is before its children.
pub type Tree { pub readonly elements: List<Element> }
  claim @elements.size > 0

  // Each element but the root is among its parent's children, once.
  claim every at, element in @elements {
    match element.parent {
      none => at == 0
      some(parent) => Int(parent) < at and times_listed(@elements[parent].children, at) == 1
    }
  }

  // No other element has it as a child.
  claim every at, element in @elements {
    every child in element.children {
      if child is :element(inner) { is_child_of(@elements, Int(inner), at) }
    }
  }

pub spec fn times_listed(children: [Child], at: Int) -> Int {
  children.count(child => child is :element(inner) and Int(inner) == at)
}

pub spec fn is_child_of(elements: [Element], inner: Int, outer: Int) -> Bool {
  elements.get(inner)?.parent is some(parent) and Int(parent) == outer
}

pub data Element {
  tag: Text,               // in lower case
  attrs: Map<Text, Text>,  // in order of name, with the names in lower case
  parent: ElementId?,
  position: Size,  // among its parent's elements, from 1
  children: List<Child> = [],
}

pub type Child = text(Text) | element(ElementId)

pub fn Tree.root(self) -> ElementId { ElementId.at(@elements, 0) }

// Returns the value of an attribute such as `role`, whose case doesn't matter. It's empty if the
// attribute is missing.
pub fn Element.keyword(self, name: Str) -> Text { (@attrs.get(name) else "").trim().lower_ascii() }

pub fn Tree.read(root: json.Node) -> Tree {
  var tree = Tree { elements: [read_element(root, none, 1)] }
  tree.read_children(tree.root(), root)
  tree
}

// Leaves out the element's children.
fn read_element(node: json.Node, parent: ElementId?, position: Size) -> Element {
  // A misspelled "children" would otherwise hide a whole branch from the checks.
  node.deny_unknown_names(["tag", "attrs", "children"])
  tag = node.at("tag").text(min: 1).lower_ascii()
  Element { tag, attrs: read_names(node.at("attrs")), parent, position }
}

fn Tree.read_children(edit self, parent: ElementId, node: json.Node) {
  if not node.at("children").has_value() { return }

  var element_count = 0
  for child in node.at("children").items() {
    if child.as_text() is some(text) {
      @add_text(parent, text)
    } else {
      element_count += 1
      @read_children(@add_element(parent, child, element_count), child)
    }
  }
}

fn Tree.add_text(edit self, parent: ElementId, text: Str) {
  @elements[parent].children.push(:text(text))
}

fn Tree.add_element(edit self, parent: ElementId, node: json.Node, position: Size) -> ElementId {
  require Int(parent) < @elements.size

  prove times_listed(@elements[parent].children, @elements.size) == 0
  @elements.push(read_element(node, parent, position))
  id = ElementId.at(@elements, @elements.size - 1)
  @elements[parent].children.push(:element(id))
  id
}

// Reads an optional object of strings. As in HTML, neither the order of the names nor their case
// means anything, so both are made uniform.
pub fn read_names(node: json.Node) -> Map<Text, Text> {
  if not node.has_value() { return Map() }
  var pairs = List<(Text, Text)>()
  for member in node.entries() { pairs.push((member.name.lower_ascii(), member.value.text())) }
  pairs.sort()
  values = Map.of_pairs(pairs)
  if values.size < pairs.size { fail node.error("has the same name twice") }
  values
}
