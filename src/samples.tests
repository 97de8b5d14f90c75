// Lets tests write a page as simple HTML, such as `<p class=note>Hi<br/></p>`. A value has no
// quotes, and a + in one stands for a space.
import json
import ./audit { Audit }
import ./editions { Edition, Page }
import ./faults { Fault }
import ./publication { Publication }
import ./tree { Tree }

pub fn element_json(html: Str) -> Text {
  var out = json.Encoder.new()
  for part in html.trim_prefix("<").split('<') {
    (tag, some(text)) = part.cut('>') else panic("a tag isn't closed")
    if not tag.starts_with("/") { open_element(edit out, tag.trim_suffix("/")) }
    if tag.starts_with("/") or tag.ends_with("/") {
      out.close_list()
      out.close_object()
    }

    if not text.is_empty() { out.add_text(text) }
  }

  out.finish()
}

fn open_element(edit out: json.Encoder, tag: Str) {
  words = tag.words().list()
  out.open_object()
  out.add_name("tag")
  out.add_text(words[0])
  out.add_name("attrs")
  out.open_object()
  for word in words[1..] {
    (name, value) = word.cut('=')
    out.add_name(name)
    out.add_text((value else "").replace("+", " "))
  }

  out.close_object()
  out.add_name("children")
  out.open_list()
}

pub fn page_json(url: Str, edition: Int, html: Str, visits: Int = 0) -> Text {
  "\{\"url\":{json.quote(url)},\"edition\":{edition},\"visits\":{visits},\"root\":{element_json(html)}}"
}

pub fn withdrawn_json(url: Str, edition: Int) -> Text {
  "\{\"url\":{json.quote(url)},\"edition\":{edition},\"withdrawn\":true}"
}

pub fn tree_of(html: Str) -> Tree {
  Publication.parse(page_json("/", 1, html)).tree else panic("the page isn't withdrawn")
}

pub fn edition_of(html: Str, url: Str = "/", edition: Int = 1, visits: Int = 0) -> Edition {
  Edition.of(Publication.parse(page_json(url, edition, html, visits)))
}

pub const low_contrast = Fault { rule: "contrast" }
pub const no_label = Fault { rule: "missing-label" }

// `pieces` is a list of ids, such as "menu form!", where ! marks a whole-page fault.
pub fn page_with(edition: Size, pieces: Str, visits: Size = 0) -> Page {
  var page = Page { edition, visits, pieces: Map() }
  for word in pieces.words() {
    page.pieces[word.trim_suffix("!")] = if word.ends_with("!") { [no_label] } else { [] }
  }

  page
}

pub fn audit_by(checkers: Str) -> Audit {
  var made = Audit.new()
  made.use_checkers(checkers.words().map(word => copy word))
  made
}
