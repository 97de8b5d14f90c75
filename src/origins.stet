// Traces a piece's faults to the elements that have them. The elements are read back from the
// piece's content, since that's all that's kept of a page.
import codec
import json
import sha256
import ./editions { Fault, path_step }
import ./pieces { Caption, Piece }
import ./publication
import ./tree

// The SHA-256 of a rule and an element, in hex.
pub type SourceId = Text

// Two elements have the same digest if `split` prints them alike. It's saved with each open source,
// so the way that it's made mustn't change.
pub type Digest = [u8; 32]

// One rule that's broken by one element, wherever that element stands.
pub data Origin { id: SourceId, rule: Text, name: Text, element: Digest }

const address_chars_in_name = 60

// Returns the origin of each of the faults, in their order.
pub fn trace(piece: Piece, faults: [Fault]) -> List<Frozen<Origin>> {
  trace_in(read_back(piece).at("root"), faults) catch e { panic("split wrote the piece: {e}") }
}

// Returns every element that a fault in the piece could be traced to.
pub fn elements_of(piece: Piece) -> List<Digest> {
  var found = List<Digest>()
  _ = digest(read_back(piece).at("root"), edit found) catch e {
    panic("split wrote the piece: {e}")
  }

  found
}

fn read_back(piece: Piece) -> json.Doc {
  json.parse_with(piece.content, json.Options { max_depth: publication.max_depth })
}

fn trace_in(root: json.Node, faults: [Fault]) -> List<Frozen<Origin>> {
  root_path = root.at("tag").text()
  var paths = faults.map(fault => fault.at[..])
  paths.retain(path => path.starts_with(root_path))
  paths.sort()
  var by_path = Map<Str, json.Node>()
  find(root, paths, root_path.size, edit by_path)

  // A checker with paths of its own may put thousands of faults on a large root.
  var known = Map<(Str, Str), Frozen<Origin>>(), traced = List<Frozen<Origin>>()
  for fault in faults {
    path = if by_path.has(fault.at) { fault.at[..] } else { root_path[..] }
    traced.push(known.get_or_insert_by((fault.rule, path), () => {
      Frozen.of(origin(fault.rule, by_path.get(path) else root))
    }))
  }

  traced
}

// The other children are texts, and holes for the elements of other pieces.
fn is_element(child: json.Node) -> Bool { child.at("children").has_value() }

// `paths` are sorted, and the first `matched` bytes of each are this element's path. They aren't
// split into steps, since a tag can have any text in it.
fn find(element: json.Node, paths: [Str], matched: Size, edit found: Map<Str, json.Node>) {
  from element, paths

  shortest = paths.first() else return
  if shortest.size == matched and not found.has(shortest) { found[shortest] = element }

  var position = 0
  for child in element.at("children").items() {
    tag = child.at("tag").as_text() else continue
    position += 1
    if not is_element(child) { continue }

    step = path_step(tag, position)
    later = paths[paths.partition_point(path => path[matched..] < step)..]
    inside = later[..later.partition_point(path => path[matched..].starts_with(step))]
    find(child, inside, matched + step.size, edit found)
  }
}

fn origin(rule: Str, element: json.Node) -> Origin {
  printed = "\{\"rule\":{json.quote(rule)},\"element\":{element.as_written()}}"
  var inside = List<Digest>()
  Origin {
    id: codec.hex(sha256.sha256(printed)),
    rule,
    name: name_of(element),
    element: digest(element, edit inside),
  }
}

// Also adds it to `found`, after those of the elements inside. They stand in for their content, so
// that a deep piece isn't hashed once for each level.
fn digest(element: json.Node, edit found: List<Digest>) -> Digest {
  var hash = sha256.Sha256.new()
  hash.add(element.at("tag").json())
  hash.add(element.at("attrs").as_written())
  for child in element.at("children").items() {
    if is_element(child) {
      hash.add("#")
      hash.add(digest(child, edit found))
    } else {
      hash.add(child.json())
    }
  }

  whole = hash.digest()
  found.push(whole)
  whole
}

fn name_of(node: json.Node) -> Text {
  element = tree.read_element(node, none, 1)
  var caption = Caption {}
  add_words(edit caption, node)

  name = caption.name_for(element)
  address = element.attrs.get("src") else element.attrs.get("href") else return name
  "{name} {address.first_chars(address_chars_in_name)}"
}

fn add_words(edit caption: Caption, element: json.Node) {
  for child in element.at("children").items() {
    if caption.is_full() { break }
    if child.as_text() is some(text) { caption.add(text) }
    if is_element(child) { add_words(edit caption, child) }
  }
}
