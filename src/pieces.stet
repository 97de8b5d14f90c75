// Breaks a page into pieces. Each element is in exactly one piece, and a piece that's inside
// another leaves a hole there. So a new footer doesn't make the page around it unfamiliar.
import bytes { Bytes }
import codec
import json
import sha256
import ./cuts { Scope }
import ./inherited { Inherited }
import ./tree { Element, ElementId, Tree }

// The SHA-256 of a piece's content, in hex.
pub type PieceId = Text

// `content` is all that a checker is told of a piece, and the id is made from all of it. So two
// pieces that a checker could tell apart never share a result.
pub type Piece {
  pub readonly id: PieceId,
  pub readonly name: Text,     // for people
  pub readonly content: Text,  // JSON, with the page's settings, what's inherited and the elements
}

pub Piece is Bytes

pub data Split {
  pieces: List<Piece>,                 // a piece that's repeated in the page is here each time
  owners: SideTable<ElementId, Size>,  // for each element, where its piece is in `pieces`
}

pub fn split(page: Tree, settings: Map<Text, Text>) -> Split {
  var splitter = Splitter {
    page,
    settings,
    done: Split { pieces: [], owners: SideTable<ElementId, Size>.filled(page.elements, 0) },
  }

  splitter.add_piece(page.root(), Map())
  take splitter.done
}

type Splitter { page: read Tree, settings: read Map<Text, Text>, done: Split }

// A piece that's being written.
type Draft { out: json.Encoder, members: List<ElementId> = [], words: List<Text> = [] }

const words_in_name = 6

fn Splitter.add_piece(edit self, root: ElementId, context: Inherited) {
  var draft = Draft { out: json.Encoder.new() }

  // The scope starts afresh, so that a piece is cut alike wherever it stands.
  @write_element(edit draft, root, :blocks, context)

  var in_order = context.map((name, values) => (name, values))
  in_order.sort()
  settings = json.encode(@settings)
  from_ancestors = json.encode(Map.of_pairs(in_order))
  content = "\{\"settings\":{settings},\"inherited\":{from_ancestors},\"root\":{draft.out.text}}"

  var name = @page.elements[root].selector()
  if not draft.words.is_empty() { name += " ({draft.words.join(" ")})" }

  for member in draft.members { @done.owners[member] = @done.pieces.size }
  @done.pieces.push(Piece { id: codec.hex(sha256.sha256(content)), name, content })
}

fn Splitter.write_element(
  edit self,
  edit draft: Draft,
  id: ElementId,
  scope: Scope,
  context: Inherited,
) {
  page = @page
  element = page.elements[id]
  inner_scope = scope.inside(element)
  inner_context = inherited.below(element, context)

  draft.open_element(id, element)
  for child in element.children {
    match child {
      :text(text) => draft.add_text(text)
      :element(inner) if inner_scope.starts_piece(page.elements[inner]) => {
        draft.add_hole(page.elements[inner].tag)
        @add_piece(inner, inner_context)
      }
      :element(inner) => @write_element(edit draft, inner, inner_scope, inner_context)
    }
  }

  draft.close_element()
}

fn Draft.open_element(edit self, id: ElementId, element: Element) {
  @members.push(id)
  @open_tag(element.tag)
  @out.add_name("attrs")
  @out.add_value(element.attrs, json.encode_to<Map<Text, Text>>)
  @out.add_name("children")
  @out.open_list()
}

fn Draft.close_element(edit self) {
  @out.close_list()
  @out.close_object()
}

fn Draft.add_text(edit self, text: Str) {
  @out.add_text(text)
  for word in text.words() {
    if @words.size == words_in_name { break }
    @words.push(word)
  }
}

fn Draft.add_hole(edit self, tag: Str) {
  @open_tag(tag)
  @out.add_name("hole")
  @out.add_bool(true)
  @out.close_object()
}

fn Draft.open_tag(edit self, tag: Str) {
  @out.open_object()
  @out.add_name("tag")
  @out.add_text(tag)
}
