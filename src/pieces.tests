import tasks
import ./checker
import ./drawings { Node, Palette }
import ./publication { Publication }
import ./samples { element_json, tree_of }

fn pieces_of(html: Str) -> List<Piece> { split(tree_of(html), Map()).pieces }
fn names(html: Str) -> List<Text> { pieces_of(html).map(piece => piece.name) }

// The innermost piece is the first.
fn first_id(html: Str) -> PieceId { pieces_of(html)[0].id }

test "a page is cut at its landmarks and blocks" {
  expect names("<body><nav id=top>Home</nav><main><p>Tax</p><div class=tip>Ask</div></main></body>")
    == ["nav#top (Home)", "div.tip (Ask)", "main (Tax)", "body"]
  expect names("<p><b role=navigation/><gov-tag/><i data-fragment/></p>")
    == ["b", "gov-tag", "i", "p"]
}

test "a form, a table or a widget stays whole, apart from the landmarks in it" {
  expect names("<form><div><label>Name</label></div><div><input/></div></form>") == ["form (Name)"]
  expect names("<table><tr><td><div/><nav/></td></tr></table>") == ["nav", "table"]
  expect names("<div role=list><div role=listitem/></div>") == ["div"]
}

test "a link keeps the content that names it" {
  expect names("<a><header><div>Apply</div></header></a>") == ["a (Apply)"]
}

test "a footer is cut alike, whatever it's inside" {
  footer = "<footer><div>Help</div></footer>"
  alone = pieces_of(footer).map(piece => piece.id)
  expect pieces_of("<form>{footer}</form>")[..2].map(piece => piece.id) == alone
}

test "a piece has its elements, its settings, and holes for the pieces inside it" {
  page = tree_of("<body lang=cy><main id=m>Helo<nav>x</nav></main></body>")
  expect split(page, Map.of_pairs([("css", "v2")])).pieces[1].content
    == `{"settings":{"css":"v2"},"inherited":{"lang":["cy"]},"root":`
      + `{"tag":"main","attrs":{"id":"m"},"children":["Helo",{"tag":"nav","hole":true}]}}`
}

test "a new footer leaves the rest of the page familiar" {
  before = pieces_of("<body>Hi<footer>2026</footer></body>")
  after = pieces_of("<body>Hi<footer>2027</footer></body>")
  expect before[0].id != after[0].id and before[1].id == after[1].id
}

test "any inherited setting makes another piece" {
  setting = each(
    "lang=cy",
    "xml:lang=cy",
    "dir=rtl",
    "contenteditable",
    "data-theme=dark",
    "hidden",
    "aria-hidden=true",
    "inert",
    "disabled",
    "aria-disabled=true",
    "class=dark",
    "style=color:red",
  )
  expect first_id("<body {setting}><div><nav/></div></body>")
    != first_id("<body><div><nav/></div></body>")
}

test "a setting of the page's makes another piece" {
  expect split(tree_of("<nav/>"), Map.of_pairs([("css", "v2")])).pieces[0].id != first_id("<nav/>")
}

// `look` stands for the attributes of its own that no inner element replaces.
table Wrapper  | attrs: Str                | lang: Str? | look: Str? {
  plain        | ""                        | none       | none
  with_id      | "id=x"                    | none       | none
  english      | "lang=en"                 | "en"       | none
  welsh        | "lang=cy"                 | "cy"       | none
  red          | "style=red"               | none       | "red"
  small        | "style=small"             | none       | "small"
  black        | "bgcolor=black"           | none       | "black"
  red_on_black | "style=red bgcolor=black" | none       | "red on black"
  dark         | "data-theme=dark"         | none       | "dark"
  dark_welsh   | "data-theme=dark lang=cy" | "cy"       | "dark"
}

table Content | html: Str {
  empty       | ""
  text        | "a"
  link        | "<a/>"
  link_to     | "<a href=x/>"
  text_inside | "<a>a</a>"
  text_after  | "<a/>a"
}

data Place { wrappers: [Wrapper; 3], content: Content }

fn Place.id(self) -> PieceId {
  opening = @wrappers.map(wrapper => "<div {wrapper.attrs}>").join("")
  first_id("{opening}<nav>{@content.html}</nav></div></div></div>")
}

fn Place.meaning(self) -> Text {
  language = @wrappers.filter_map(wrapper => wrapper.lang).last() else "unknown"
  "{@content.html} {language} {@wrappers.filter_map(wrapper => wrapper.look)}"
}

test "two branches are one piece exactly when their content and inherited settings are the same" {
  var id_by_meaning = Map<Text, PieceId>(), meaning_by_id = Map<PieceId, Text>()
  for outer in Wrapper.all {
    for middle in Wrapper.all {
      for inner in Wrapper.all {
        for content in Content.all {
          place = Place { wrappers: [outer, middle, inner], content }
          (id, meaning) = (place.id(), place.meaning())
          expect id_by_meaning.get_or_insert(meaning, id) == id
          expect meaning_by_id.get_or_insert(id, meaning) == meaning
        }
      }
    }
  }
}

// Has every kind of element that the cuts tell apart, and every setting that's inherited.
const layouts = Palette {
  tags: ["main", "footer", "nav", "form", "div", "div", "ul", "figure", "a", "h1", "p", "gov-tag"],
  attrs: [
    "data-fragment",
    "role=banner",
    "role=dialog",
    "role=search",
    "role=tab",
    "role=list",
    "role=none",
    "lang=en",
    "lang=cy",
    "xml:lang=cy",
    "dir=rtl",
    "dir=ltr",
    "contenteditable",
    "data-theme=dark",
    "data-bs-theme=light",
    "data-bs-theme=dark",
    "data-color-mode=auto",
    "data-track=7",
    "bgcolor=black",
    "bgcolor=white",
    "hidden",
    "aria-hidden=true",
    "inert",
    "disabled",
    "aria-disabled=true",
    "class=a",
    "class=b",
    "style=red",
    "id=x",
    "name=q",
    "hole=true",
    `title="},\`,
  ],
  texts: ["", " ", "Tax", "Pay your tax by the end of May", "Dŵr\n\t", `"],"hole":true}`],
}

// What a piece is told of its ancestors.
data Ancestry { inherited: Map<Text, List<Text>>, nesting: List<List<Text>>? }

fn Ancestry.read(piece: json.Node) -> Ancestry {
  nesting = piece.at("nesting")
  Ancestry {
    inherited: piece.at("inherited").decode<Map<Text, List<Text>>>(),
    nesting: if nesting.has_value() { nesting.decode<List<List<Text>>>() } else { none },
  }
}

// A piece as a checker reads it, with its holes filled. `settings` has, for it and then for each
// piece inside it, the piece's path from here and what it said that it inherits.
data Rebuilt { root: Node, settings: List<(List<Size>, Ancestry)> }

// A piece comes after those that were cut out of it, so its holes take the latest that are left.
fn rebuild(questions: [Text]) -> Rebuilt {
  var done = List<Rebuilt>()
  for question in questions {
    document = json.parse(question)
    piece = document.at("piece")
    var settings = List<(List<Size>, Ancestry)>()
    settings.push(([], Ancestry.read(piece)))
    root = fill_holes(piece.at("root"), [], edit done, edit settings)
    done.push(Rebuilt { root, settings })
  }

  expect done.size == 1
  done[0]
}

fn fill_holes(
  element: json.Node,
  path: [Size],
  edit done: List<Rebuilt>,
  edit settings: List<(List<Size>, Ancestry)>,
) -> Node {
  tag = element.at("tag").text()
  if element.at("hole").has_value() {
    inner = done.pop() else panic("a hole has no piece")
    expect element.json() == "\{\"tag\":\"{inner.root.tag}\",\"hole\":true}"
    for (below, said) in inner.settings { settings.push((path + below, said)) }
    return inner.root
  }

  var node = Node { tag, attrs: element.at("attrs").decode<Map<Text, Text>>(), children: [] }
  for at, child in reverse element.at("children").items().list() {
    node.children.insert(0, match child.as_text() {
      some(text) => :text(text)
      none => :node(fill_holes(child, path + [at], edit done, edit settings))
    })
  }

  node
}

// Follows NOTES.md and README.md, and not the table in inherited.stet.
fn model_ancestry(page: Node, path: [Size]) -> Ancestry {
  var ancestors: List<Node> = [page]
  for at in path {
    :node(inner) = ancestors[ancestors.size - 1].children[at] else panic("it's an element's path")
    ancestors.push(inner)
  }

  _ = ancestors.pop()
  nearest = "lang xml:lang dir contenteditable"
  all = "class style bgcolor hidden aria-hidden inert disabled aria-disabled"
  switches = ancestors
    .flat_map(ancestor => ancestor.attrs.keys())
    .filter(
      name => name.cut('-') is ("data", some(rest))
        and rest.count("theme") + rest.count("color") > 0
    )
  var found = Map<Text, List<Text>>()
  for name in "{nearest} {all} {switches.join(" ")}".words() {
    values = ancestors.filter_map(ancestor => copy ancestor.attrs.get(name))
    if values.is_empty() { continue }
    found[name] = if nearest.words().has(name) { copy values.last_items(1) } else { values }
  }

  kept = found.keys().filter(name => not nearest.words().has(name)).sorted()
  levels = ancestors
    .map(ancestor => kept.filter(name => ancestor.attrs.has(name)))
    .filter(level => not level.is_empty())
  Ancestry {
    inherited: found,
    nesting: if kept.size >= 2 and levels.size >= 2 { levels } else { none },
  }
}

test "a drawn page can be put back together from what the checkers are sent" (seed: Int) {
  for page in layouts.draw_pages(seed) {
    rebuilt = rebuild(split(page.tree(), Map()).pieces.map(piece => checker.question(piece)))
    expect rebuilt.root == page
    for (path, said) in rebuilt.settings { expect said == model_ancestry(page, path) }
  }
}

test "a footer on a dark page isn't the piece that it is on a light one" {
  ids = ["data-bs-theme=light", "data-bs-theme=dark", "bgcolor=black"].map(
    theme => first_id("<body {theme}><footer>Contact</footer></body>")
  )

  expect Set.of(ids).size == 3
}

fn menu_inside(body: Str, grid: Str) -> List<Piece> {
  menu = "<nav><a href=/ style=color:#000>Home</a></nav>"
  pieces_of("<body {body}><table {grid}><tr><td>{menu}</td></tr></table></body>")
}

test "a menu on black isn't the piece that it is on white, and a checker can tell them apart" {
  on_white = menu_inside("bgcolor=#000", "style=background:#fff")
  on_black = menu_inside("style=background:#fff", "bgcolor=#000")
  expect on_white[0].id != on_black[0].id
  expect on_white[0].content.contains(`]},"nesting":[["bgcolor"],["style"]],"root":`)
  expect on_black[0].content.contains(`]},"nesting":[["style"],["bgcolor"]],"root":`)

  expect (on_white + on_black).map(piece => piece.id) == [
    "5f8b39ac2725e0149d7183fb38d43889c50d97e09510a3d72d802857e97d307f",
    "f8882d38c8bde62ac39c0214f2e36f5da67a404b34b23628e0a0ff4755dd17fa",
    "33d5220340c084a1d64104cee3e732aceb01177f169751625b95fe6bc06d8775",
    "5ecc2d1ea827c232408db8774c5269c0c12b6a7830e3fb662120bd534259c265",
    "2cad5336447aeb1040a07d77043d536aee3e495b1c1407734e42ade0e46ffe76",
    "aa41b34a3ba7db2cd63896300a432c5afc60a7dcfc1e192040866eabe6fc9e8e",
  ]
}

test "a piece only has `nesting` if it inherits two names from two ancestors" {
  nested = pieces_of(
    "<body class=site><main lang=cy><div class=wide><section data-theme=dark class=card>"
      + "<nav>Menu</nav></section></div></main></body>"
  )

  expect nested[0].content.contains(`"nesting":[["class"],["class"],["class","data-theme"]]`)
  expect nested.map(piece => piece.id) == [
    "e764742c762f334629c809b5abddc317662b266d482a195e6db6d77d4c809561",
    "5d51b4a5173f1951be6612c0a383ffbb2e1dc0110f43627708122720ccdd628f",
    "7b8f1a9b5b33daf51161e381e025c9f259accd1a04097f8cf5151ef7187d6f19",
    "f0548cd5d69935e22b750fd8314b2c8fd9d75940b9dbabf3695445ed1153eecd",
    "bb80aac539106e8116dbd45a46efe8e7a4bd29f4ed45e9dc78f5b64cf454c2f5",
  ]

  flat = "<body data-theme=dark class=site lang=en><main dir=rtl><nav>Menu</nav></main></body>"
  expect pieces_of(flat).map(piece => piece.id) == [
    "758bf703c22645f270f9441e697b3d36b4be1f9b295ae16a6091b089b27a2b21",
    "a7d6e0d0f2f491f3b68691920b80f151468727289466b74f9b66bf6982d1d177",
    "b5f3113dd0565648066d002b9b9eecec2d0e04441a178db192349183c6e9b7a8",
  ]
}

test "each ancestor's theme and color is inherited, but not its id or its other data" {
  html = "<body bgcolor=black data-bs-theme=light data-track=7 id=home>"
    + "<div data-bs-theme=dark data-color-mode=auto><footer>Contact</footer></div></body>"
  expect pieces_of(html).map(piece => piece.id) == [
    "eb12172258cae27577142395b54702dbd30e308f2f078f61ae47825e7201a3ad",
    "d8582f150b4f9cef996507a1b31c86a0dd868b349e460f1e7cd8fc2512bc2245",
    "b1238ac98b8422d25f7fb534336c28a500afbdf8462e5b815421805d0cbb1aab",
  ]

  expect pieces_of(html)[0].content
    == `{"settings":{},"inherited":`
      + `{"bgcolor":["black"],"data-bs-theme":["light","dark"],"data-color-mode":["auto"]},`
      + `"nesting":[["bgcolor","data-bs-theme"],["data-bs-theme","data-color-mode"]],`
      + `"root":{"tag":"footer","attrs":{},"children":["Contact"]}}`
}

test "an attribute is inherited if it's data with theme or color anywhere in its name" {
  prefix = each("data-", "DATA-", "data", "x-data-", "")
  word = each("theme", "color", "Color", "colour", "them")
  name = prefix + each("", "bs-", "my") + word + each("", "-mode", "s")
  is_switch = prefix is "data-" | "DATA-" and word is "theme" | "color" | "Color"
  questions =
    pieces_of("<p {name}=a><b {name}=b><nav/></b></p>").map(piece => checker.question(piece))
  expect json.parse(questions[0]).at("piece").at("inherited").json()
    == if is_switch { "\{\"{name.lower_ascii()}\":[\"a\",\"b\"]}" } else { "\{}" }
}

// Returns the size of the `settings`, `inherited` and `nesting` that `split` prints, or none if the
// page is refused for its size.
fn printed_context(settings: Str, root: Str) -> Int? {
  contents = "\{\"url\":\"/\",\"edition\":1,\"settings\":{settings},\"root\":{root}}"
  made = split_file(contents) catch e {
    expect "{e}".contains("16 MiB")
    return none
  }

  made.sum(piece => {
    printed = json.parse_with(checker.question(piece), json.Options { max_depth: 3000 })
    ["settings", "inherited", "nesting"].sum(name => {
      field = printed.at("piece").at(name)
      if field.has_value() { field.as_written().size } else { 0 }
    })
  })
}

fn split_file(contents: Str) -> List<Piece> {
  page = Publication.parse(contents)
  split(page.tree else panic("the page isn't withdrawn"), page.settings).pieces
}

test "a drawn page's pieces may be given exactly 16 MiB, and no more" {
  settings = each("null", `{"Css":"\"D\u0175r\"\n"}`)
  drawn = layouts.draw_pages(each(0..3)).map(page => page.json()).join(",")
  twins = element_json(`<p style="ŵ\><nav/><nav/><b data-color-"ŵ><nav/></b></p>`)

  // One piece inherits the padding, so each byte of it counts once.
  padded = element_json("<p class=PADDING><nav/></p>")
  root = "\{\"tag\":\"body\",\"children\":[{padded},{drawn},{twins}]}"
  unpadded = printed_context(settings, root.replace("PADDING", "")) else panic("it's small")
  padding = "x".repeat((16 << 20) - unpadded)
  expect printed_context(settings, root.replace("PADDING", padding)) == 16 << 20
  expect printed_context(settings, root.replace("PADDING", padding + "x")) is none
}

// Ways for a page of about 300 KB to hand a lot down to many elements.
table Bulk          | is_refused: Bool {
  long_style        | true
  long_setting      | true
  many_names        | true
  nested_blocks     | true
  nested_names      | true
  nested_phrases    | false
  replaced_language | false
}

fn Bulk.html(self, long: Str) -> Text {
  blocks = "<div/>".repeat(2000)
  match self {
    :long_style => "<body style={long}>{blocks}</body>"
    :long_setting => "<body>{blocks}</body>"
    :many_names => {
      names = List.filled_by(10_000, number => "data-color-{number}").join(" ")
      "<body {names}>{"<div class=a><div/></div>".repeat(1000)}</body>"
    }
    :nested_blocks => "<div class={long[..300]}>".repeat(999) + "</div>".repeat(999)
    :nested_names => {
      opening = "<b data-color-{long[..300]}>".repeat(900)
      "<p class=a>{opening}{"<nav/>".repeat(1000)}{"</b>".repeat(900)}</p>"
    }
    :nested_phrases => "<p style={long}>{"<b class=a>".repeat(990)}<nav/>{"</b>".repeat(990)}</p>"
    :replaced_language => "<body lang={long}><p lang=cy>{blocks}</p></body>"
  }
}

test "a small page takes little memory, whatever its elements inherit" {
  bulk = each(Bulk.all)
  long = "x".repeat(200_000)
  settings: Text = if bulk is :long_setting { "\{\"css\":\"{long}\"}" } else { "null" }
  root = element_json(bulk.html(long))
  size = tasks.isolated(tasks.Limits { memory: 48 << 20 }, f: () => printed_context(settings, root))
  expect (size is none) == bulk.is_refused
}
