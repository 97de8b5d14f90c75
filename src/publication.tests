import tasks
import ./samples { page_json, tree_of }

test "a publication is read" {
  page = Publication.parse(page_json("/tax", 7, "<main>Pay<p>now</p><br/></main>", visits: 90))
  expect (page.url, page.edition, page.visits) == ("/tax", 7, 90)
  expect page.tree is some(read)
    and read.elements.map(element => "{element.tag} {element.position}")
      == ["main 1", "p 1", "br 2"]
}

test "a withdrawn page has no tree" {
  expect Publication.parse(`{"url":"/","edition":2,"withdrawn":true}`).tree is none
}

test "the order and the case of names make no difference" {
  expect tree_of("<A HREF=x id=y/>") == tree_of("<a id=y href=x/>")
}

fn refusal(contents: Str) -> Text {
  _ = Publication.parse(contents) catch e { return e.path }
  "accepted"
}

test "a publication that could be misread is refused" {
  expect refusal(`{"url":"/","edition":1}`) == "root"
  expect refusal(`{"url":"/","edition":1,"withdrawn":true,"root":{"tag":"p"}}`) == "root"
  expect refusal(`{"url":"/","edition":1,"root":{"tag":"p","childs":[]}}`) == "root.childs"
  expect refusal(`{"url":"/","edition":1,"root":{"tag":"p","children":[3]}}`) == "root.children[0]"
  expect refusal(page_json("", 1, "<p/>")) == "url"
  expect refusal(page_json("/", -1, "<p/>")) == "edition"
  expect refusal(page_json("/", 1, "<p/>", visits: -1)) == "visits"
  expect refusal(page_json("/", 1, "<p id=a ID=b/>")) == "root.attrs"
}

fn nested(depth: Size) -> Text {
  page_json("/", 1, "<b>".repeat(depth) + "</b>".repeat(depth))
}

test "a tree may be 1,000 elements deep" {
  expect refusal(nested(1000)) == "accepted"
  expect Publication.parse(nested(1001)) fails json.Error { cause: :too_deep, .. }
}

test "a file that repeats its URL many times is identified quickly" {
  contents = "\{" + `"url":"/a",`.repeat(100_000) + `"edition":1}`
  expect tasks.isolated(tasks.Limits { cpu: :total(3s) }, f: () => identify(contents))
    == Identity { url: "/a", edition: 1 }
}
