import ./samples { tree_of }

fn pieces_of(html: Str) -> List<Piece> { split(tree_of(html), Map()).pieces }
fn names(html: Str) -> List<Text> { pieces_of(html).map(piece => piece.name) }

// The innermost piece is the first.
fn first_id(html: Str) -> PieceId { pieces_of(html)[0].id }

test "a page is cut at its landmarks and blocks" {
  expect names("<body><nav id=top>Home</nav><main><p>Tax</p><div class=tip>Ask</div></main></body>")
    == ["nav#top (Home)", "div.tip (Ask)", "main (Tax)", "body"]
  expect names("<p><b role=navigation/><gov-tag/><i data-fragment/></p>")
    == ["b", "gov-tag", "i", "p"]
}

test "a form, a table or a widget stays whole, apart from the landmarks in it" {
  expect names("<form><div><label>Name</label></div><div><input/></div></form>") == ["form (Name)"]
  expect names("<table><tr><td><div/><nav/></td></tr></table>") == ["nav", "table"]
  expect names("<div role=list><div role=listitem/></div>") == ["div"]
}

test "a link keeps the content that names it" {
  expect names("<a><header><div>Apply</div></header></a>") == ["a (Apply)"]
}

test "a footer is cut alike, whatever it's inside" {
  footer = "<footer><div>Help</div></footer>"
  alone = pieces_of(footer).map(piece => piece.id)
  expect pieces_of("<form>{footer}</form>")[..2].map(piece => piece.id) == alone
}

test "a piece has its elements, its settings, and holes for the pieces inside it" {
  page = tree_of("<body lang=cy><main id=m>Helo<nav>x</nav></main></body>")
  expect split(page, Map.of_pairs([("css", "v2")])).pieces[1].content
    == `{"settings":{"css":"v2"},"inherited":{"lang":["cy"]},"root":`
      + `{"tag":"main","attrs":{"id":"m"},"children":["Helo",{"tag":"nav","hole":true}]}}`
}

test "a new footer leaves the rest of the page familiar" {
  before = pieces_of("<body>Hi<footer>2026</footer></body>")
  after = pieces_of("<body>Hi<footer>2027</footer></body>")
  expect before[0].id != after[0].id and before[1].id == after[1].id
}

test "any inherited setting makes another piece" {
  setting = each(
    "lang=cy",
    "xml:lang=cy",
    "dir=rtl",
    "contenteditable",
    "data-theme=dark",
    "hidden",
    "aria-hidden=true",
    "inert",
    "disabled",
    "aria-disabled=true",
    "class=dark",
    "style=color:red",
  )
  expect first_id("<body {setting}><div><nav/></div></body>")
    != first_id("<body><div><nav/></div></body>")
}

test "a setting of the page's makes another piece" {
  expect split(tree_of("<nav/>"), Map.of_pairs([("css", "v2")])).pieces[0].id != first_id("<nav/>")
}

table Wrapper | attrs: Str    | lang: Str? | style: Str? {
  plain       | ""            | none       | none
  with_id     | "id=x"        | none       | none
  english     | "lang=en"     | "en"       | none
  welsh       | "lang=cy"     | "cy"       | none
  red         | "style=red"   | none       | "red"
  small       | "style=small" | none       | "small"
}

table Content | html: Str {
  empty       | ""
  text        | "a"
  link        | "<a/>"
  link_to     | "<a href=x/>"
  text_inside | "<a>a</a>"
  text_after  | "<a/>a"
}

data Place { wrappers: [Wrapper; 3], content: Content }

fn Place.id(self) -> PieceId {
  opening = @wrappers.map(wrapper => "<div {wrapper.attrs}>").join("")
  first_id("{opening}<nav>{@content.html}</nav></div></div></div>")
}

fn Place.meaning(self) -> Text {
  language = @wrappers.filter_map(wrapper => wrapper.lang).last() else "unknown"
  "{@content.html} {language} {@wrappers.filter_map(wrapper => wrapper.style)}"
}

test "two branches are one piece exactly when their content and inherited settings are the same" {
  var id_by_meaning = Map<Text, PieceId>(), meaning_by_id = Map<PieceId, Text>()
  for outer in Wrapper.all {
    for middle in Wrapper.all {
      for inner in Wrapper.all {
        for content in Content.all {
          place = Place { wrappers: [outer, middle, inner], content }
          (id, meaning) = (place.id(), place.meaning())
          expect id_by_meaning.get_or_insert(meaning, id) == id
          expect meaning_by_id.get_or_insert(id, meaning) == meaning
        }
      }
    }
  }
}
