import ./drawings { Node, Palette }
import ./editions
import ./publication { Publication }
import ./samples { edition_of }

// The page's root is in its last piece.
fn outer_piece(html: Str) -> Piece { edition_of(html).pieces.last() else panic("it has a root") }

fn origin_at(html: Str, at: Str, rule: Str = "alt") -> Origin {
  trace(outer_piece(html), [Fault { rule, at }])[0].value
}

test "a source's id is the hash of its rule and its element, with the element's holes" {
  printed = `{"rule":"a\"b","element":`
    + `{"tag":"b","attrs":{"id":"x"},"children":["Hi",{"tag":"nav","hole":true}]}}`
  expect origin_at("<p><b id=x>Hi<nav>Menu</nav></b></p>", "p > b:nth-child(1)", `a"b`).id
    == codec.hex(sha256.sha256(printed))
}

test "an element is the same whatever its piece, its position and what it inherits" {
  crest = origin_at("<img src=crest.png/>", "img")
  expect origin_at("<p lang=cy>2027<b/><IMG SRC=crest.png/></p>", "p > img:nth-child(2)") == crest
  expect origin_at("<img src=crest.png width=9/>", "img").id != crest.id
  expect origin_at("<img src=crest.png/>", "img", "size").id != crest.id
}

test "a hole counts in a path, and any path that isn't exactly an element's means the root" {
  html = "<main>Text<nav><b/></nav><p><b/></p></main>"
  expect origin_at(html, "main > p:nth-child(2) > b:nth-child(1)").name == "b"

  at = each(
    "",
    "main",
    "p",
    "#id",
    "main > nav:nth-child(1)",
    "main > nav:nth-child(1) > b:nth-child(1)",
    "main > p:nth-child(1)",
    "main > p:nth-child(02)",
    "main > P:nth-child(2)",
    "main>p:nth-child(2)",
    "main > p:nth-child(2) ",
    "main > p:nth-child(2) > b:nth-child(2)",
    "body > p:nth-child(2)",
    "mainŵ > p:nth-child(2)",
  )
  expect origin_at(html, at).name == "main (Text)"
}

test "a name is made as a piece's is, with the start of the element's src, or else its href" {
  expect origin_at("<a class=go+on href=/tax>One two<b>3 4</b><i/>5 6 7</a>", "").name
    == "a.go (One two 3 4 5 6) /tax"
  expect origin_at("<p>One<nav>Two</nav></p>", "").name == "p (One)"
  expect origin_at("<img href=a src={"ŵ".repeat(61)}/>", "").name == "img {"ŵ".repeat(60)}"
  expect origin_at("<img href=a src/>", "").name == "img "
}

test "of two elements whose tags give them one path, the first is meant" {
  first = `{"tag":"a","children":[{"tag":"i"},{"tag":"b"}]}`
  root = "\{\"tag\":\"form\",\"children\":[{first},\{\"tag\":\"a:nth-child(1) > b\"}]}"
  page = Publication.parse("\{\"url\":\"/\",\"edition\":1,\"root\":{root}}")
  fault = Fault { rule: "alt", at: "form > a:nth-child(1) > b:nth-child(2)" }
  expect trace(editions.Edition.of(page).pieces[0], [fault])[0].name == "b"
}

const markup = Palette {
  tags: ["form", "p", "p", "b", "b", "a", "nav", "div", "ŵ", "b:nth-child(1) > b"],
  attrs: ["id=x", "name=q", "src=a.png", "hole=true", "children=", "tag=b", `title="},\`],
  texts: ["", "Tax", "Dŵr\n\t", `{"tag":"b","attrs":{},"children":[]}`],
}

// Lists the path and the JSON of the element, and of each one inside it.
fn model_elements(element: json.Node, path: Text) -> List<(Text, Text)> {
  var found: List<(Text, Text)> = [(path, element.json())]
  for at, child in element.at("children").items().filter(one => one.as_text() is none) {
    if child.get("hole") is not none { continue }
    found += model_elements(child, "{path} > {child.at("tag").text()}:nth-child({at + 1})")
  }

  found
}

fn elements_in(piece: Piece) -> List<(Text, Text)> {
  content = json.parse(piece.content)
  model_elements(content.at("root"), content.at("root").at("tag").text())
}

test "each fault in a drawn piece is traced to the element that has its path" (seed: Int) {
  for page in markup.draw_pages(seed) {
    pieces = editions.Edition.of(page.publication()).pieces

    // Another piece's paths often come close to this one's.
    paths = pieces.first_items(4).flat_map(piece => elements_in(piece).map(((path, _)) => path))
    faults = paths.flat_map(at => ["a", "b"].map(rule => Fault { rule, at }))
    for piece in pieces.first_items(4) {
      elements = elements_in(piece)
      expected = faults.map(fault => {
        (_, element) = elements.first_where(((path, _)) => path == fault.at) else elements[0]
        codec.hex(sha256.sha256("\{\"rule\":\"{fault.rule}\",\"element\":{element}}"))
      })

      expect trace(piece, faults).map(origin => origin.id) == expected
    }
  }
}

test "drawn elements share a digest exactly when they're printed alike" (seed: Int) {
  var by_json = Map<Text, Digest>(), by_digest = Map<Digest, Text>()
  for page in markup.draw_pages(seed) {
    for piece in editions.Edition.of(page.publication()).pieces {
      var seen = Set<Text>(), digests = List<Digest>()
      elements = elements_in(piece)
      traced = trace(piece, elements.map(((at, _)) => Fault { rule: "alt", at }))
      for index, (path, printed) in elements {
        if not seen.add(path) { continue }
        element = traced[index].element
        expect by_json.get_or_insert(printed, element) == element
        expect by_digest.get_or_insert(element, printed) == printed
        digests.push(element)
      }

      // The piece holds whatever a checker could find fault with, and nothing else.
      held = elements_of(piece)
      expect held.size == elements.size and Set.of(held).has_all(Set.of(digests))
    }
  }
}

test "an element's digest is still the one that's saved with its open sources" {
  outer = sha256.sha256(concat([
    `"p"{"id":"x"}"Hi"#`,
    sha256.sha256(`"b"{}`),
    `{"tag":"nav","hole":true}`,
  ]))
  expect origin_at("<p id=x>Hi<b/><nav/></p>", "p").element == outer
}
