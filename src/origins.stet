// Traces a piece's faults to the elements that have them.
import codec
import json
import sha256
import ./element_names
import ./faults { Fault, path_step }
import ./pieces { Piece }
import ./printed { Printed, unquote }

// The SHA-256 of a rule and an element, in hex.
pub type SourceId = Text

// Two elements have the same digest if `split` prints them alike. It's saved with each open source,
// so the way that it's made mustn't change.
pub type Digest = [u8; 32]

// Which source a fault belongs to: one rule that's broken by one element, wherever that element
// stands. It never changes, whereas a `Source` also has the pages, pieces and messages known now.
pub data Origin { id: SourceId, rule: Text, name: Text, element: Digest }

// Returns the origin of each of the faults, in their order.
pub fn trace(piece: Piece, faults: [Fault]) -> List<Frozen<Origin>> {
  claim result.size == faults.size

  root = printed.root_of(piece)
  root_path = unquote(root.tag)
  var paths = faults.map(fault => fault.at[..])
  paths.retain(path => path.starts_with(root_path))
  paths.sort()
  var by_path = Map<Str, read Printed>()
  find(root, paths, root_path.size, edit by_path)

  // A checker with paths of its own may put thousands of faults on a large root.
  var known = Map<(Str, Str), Frozen<Origin>>(), traced = List<Frozen<Origin>>()
  for fault in faults {
    path = if by_path.has(fault.at) { fault.at[..] } else { root_path[..] }
    traced.push(known.get_or_insert_by((fault.rule, path), () => {
      Frozen.of(origin(fault.rule, by_path.get(path) else root))
    }))
  }

  traced
}

// Returns every element that a fault in the piece could be traced to.
pub fn elements_of(piece: Piece) -> List<Digest> {
  var found = List<Digest>()
  _ = digest(printed.root_of(piece), edit found)
  found
}

// `paths` are sorted, and the first `matched` bytes of each are this element's path. They aren't
// split into steps, since a tag can have any text in it.
fn find(element: Printed, paths: [Str], matched: Size, edit found: Map<Str, read Printed>) {
  from element, paths

  shortest = paths.first() else return
  if shortest.size == matched and not found.has(shortest) { found[shortest] = element }

  var position = 0
  for child in element.children {
    if child is not :text(_) { position += 1 }
    :element(inner) = child else continue

    step = path_step(unquote(inner.tag), position)
    later = paths[paths.partition_point(path => path[matched..] < step)..]
    inside = later[..later.partition_point(path => path[matched..].starts_with(step))]
    find(inner, inside, matched + step.size, edit found)
  }
}

fn origin(rule: Str, element: Printed) -> Origin {
  id = codec.hex(sha256.sha256("\{\"rule\":{json.quote(rule)},\"element\":{element.whole}}"))
  name = element_names.for_source(unquote(element.tag), element.attributes(), element.caption())
  var inside = List<Digest>()
  Origin { id, rule, name, element: digest(element, edit inside) }
}

// Also adds it to `found`, after those of the elements inside. They stand in for their content, so
// that a deep piece isn't hashed once for each level.
fn digest(element: Printed, edit found: List<Digest>) -> Digest {
  var hash = sha256.Sha256.new()
  hash.add(element.tag)
  hash.add(element.attrs)
  for child in element.children {
    match child {
      :text(whole) | :hole(whole) => hash.add(whole)
      :element(inner) => {
        hash.add("#")
        hash.add(digest(inner, edit found))
      }
    }
  }

  whole = hash.digest()
  found.push(whole)
  whole
}
