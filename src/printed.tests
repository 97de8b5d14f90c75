import ./drawings { Palette }
import ./editions { Edition }

// Much of this looks like the form that the reader goes by.
const lookalikes = Palette {
  tags: ["p", "b", "nav", "div", `"root":{"tag":`, `\`],
  attrs: [
    "id=x",
    "hole=true",
    "root=",
    `class="root":{"tag":`,
    `title="},\`,
    `"}=]}`,
    "lang=ŵ\u{1}",
  ],
  texts: ["", "]}", `\`, `\"`, "Dŵr\n\t\u{0}\u{2028}", `{"tag":"b","hole":true}`],
}

fn expect_same(element: Printed, parsed: json.Node) {
  expect element.whole == parsed.as_written() and element.attrs == parsed.at("attrs").as_written()
  expect unquote(element.tag) == parsed.at("tag").text()
  expect element.attributes() == parsed.at("attrs").decode<Map<Text, Text>>()
  expect element.children.size == parsed.at("children").items().count()
  for at, child in element.children {
    other = parsed.at("children").item(at)
    match child {
      :text(string) => expect unquote(string) == other.text()
      :hole(whole) => expect whole == other.as_written() and other.at("hole").bool()
      :element(inner) => expect_same(inner, other)
    }
  }
}

test "a drawn piece is read as the JSON parser reads it" (seed: Int) {
  for page in lookalikes.draw_pages(seed) {
    var publication = page.publication()
    publication.settings = Map.of_pairs([("root", `{"tag":`), ("tag", `"root":{"tag":"`)])
    for piece in Edition.of(publication).pieces {
      expect_same(root_of(piece), json.parse(piece.content).at("root"))
    }
  }
}
