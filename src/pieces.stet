// Breaks a page into pieces. Each element is in exactly one piece, and a piece that's inside
// another leaves a hole there. So a new footer doesn't make the page around it unfamiliar.
import bytes { Bytes }
import codec
import json
import sha256
import ./element_names { Caption }
import ./inherited { Inherited }
import ./outlines { Outline }
import ./tree { Element, ElementId, Tree }

// The SHA-256 of a piece's content, in hex.
pub type PieceId = Text

// `content` is all that a checker is told of a piece, and the id is made from all of it. So two
// pieces that a checker could tell apart never share a result.
pub type Piece {
  pub readonly id: PieceId,
  pub readonly name: Text,     // for people
  pub readonly content: Text,  // JSON, with the page's settings, what's inherited and the elements
}

pub Piece is Bytes

pub data Split {
  pieces: List<Piece>,                 // a piece that's repeated in the page is here each time
  owners: SideTable<ElementId, Size>,  // for each element, where its piece is in `pieces`
}

// For the `settings`, `inherited` and `nesting` of all of a page's pieces, as they're printed.
const max_context_bytes = 16 << 20

pub data TooMuchContext {}

pub TooMuchContext is Shown {
  fn text(self) -> LogLine {
    "its pieces' settings and inherited attributes exceed {max_context_bytes >> 20} MiB together"
  }
}

// What a page's pieces are told besides their elements, as JSON.
data Context { settings: Text, inherited_by_root: Map<ElementId, Inherited> }

fn Context.of(page: Tree, page_settings: Map<Text, Text>, parts: [Outline]) -> Context {
  settings = json.encode(page_settings)
  roots = Set.of(parts.map(outline => outline.root))
  room = max_context_bytes - parts.size * settings.size
  inherited_by_root = inherited.of_each(page, roots, room) else fail TooMuchContext {}
  Context { settings, inherited_by_root }
}

// Returns the fields that come before a piece's `root`.
fn Context.fields_for(self, root: ElementId) -> Text {
  from_ancestors = @inherited_by_root[root]
  var fields = "\"settings\":{@settings},\"inherited\":{from_ancestors.values}"
  if from_ancestors.nesting is some(nesting) { fields.add(",\"nesting\":{nesting}") }
  fields
}

pub fn split(page: Tree, settings: Map<Text, Text>) -> Split {
  // Every outline becomes a piece.
  claim if succeeds { result.pieces.size == outlines.of_page(page).size }
  claim if succeeds {
    every at, outline in outlines.of_page(page) {
      result.pieces[at]
        == write_piece(page, Context.of(page, settings, outlines.of_page(page)), outline)
    }
  }

  parts = outlines.of_page(page)
  context = Context.of(page, settings, parts)
  var owners = SideTable<ElementId, Size>.filled(page.elements, 0)
  for at, outline in parts {
    for mark in outline.marks {
      if mark is :open(id) { owners[id] = at }
    }
  }

  Split { pieces: parts.map(outline => write_piece(page, context, outline)), owners }
}

fn write_piece(page: Tree, context: Context, outline: Outline) -> Piece {
  claim result.id == codec.hex(sha256.sha256(result.content))

  var draft = Draft { out: json.Encoder.new() }
  for mark in outline.marks {
    match mark {
      :open(id) => draft.open_element(page.elements[id])
      :text(id, at) => {
        :text(text) = page.elements[id].children[at] else panic("the mark is for a text")
        draft.add_text(text)
      }
      :hole(id) => draft.add_hole(page.elements[id].tag)
      :close => draft.close_element()
    }
  }

  content = "\{{context.fields_for(outline.root)},\"root\":{draft.out.text}}"

  root = page.elements[outline.root]
  name = element_names.for_piece(root.tag, root.attrs, draft.caption)
  Piece { id: codec.hex(sha256.sha256(content)), name, content }
}

// A piece that's being written.
type Draft { out: json.Encoder, caption: Caption = Caption {} }

fn Draft.open_element(edit self, element: Element) {
  @open_tag(element.tag)
  @out.add_name("attrs")
  @out.add_value(element.attrs, json.encode_to<Map<Text, Text>>)
  @out.add_name("children")
  @out.open_list()
}

fn Draft.close_element(edit self) {
  @out.close_list()
  @out.close_object()
}

fn Draft.add_text(edit self, text: Str) {
  @out.add_text(text)
  @caption.add(text)
}

fn Draft.add_hole(edit self, tag: Str) {
  @open_tag(tag)
  @out.add_name("hole")
  @out.add_bool(true)
  @out.close_object()
}

fn Draft.open_tag(edit self, tag: Str) {
  @out.open_object()
  @out.add_name("tag")
  @out.add_text(tag)
}
