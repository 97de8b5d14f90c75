// What the portal sends when it publishes or withdraws a page.
import json
import ./tree { Tree }

pub type Count = Int where it >= 0

pub data Publication {
  url: Text,
  edition: Count,
  visits: Count,
  settings: Map<Text, Text>,  // what every piece of the page inherits, such as its stylesheet
  tree: Tree?,                // none if the page is withdrawn
}

// Trees are walked by recursion, so this keeps one file from overflowing the worker's stack. It's
// about twice as deep as a browser builds a page.
const max_element_depth = 1000

// Each element is an object with a list in it, and the publication is one more object.
const max_depth = 2 * max_element_depth + 1

pub fn Publication.parse(contents: [u8]) -> Publication {
  document = json.parse_with(contents, json.Options { max_depth })
  document.deny_unknown_names(["url", "edition", "visits", "settings", "root", "withdrawn"])
  root = document.at("root")
  is_withdrawn = document.at("withdrawn").opt_bool() else false
  if is_withdrawn and root.has_value() { fail root.error("can't be given for a withdrawn page") }

  identity = read_identity(document)
  Publication {
    url: identity.url,
    edition: identity.edition,
    visits: document.at("visits").opt_int(min: 0) else 0,
    settings: tree.read_names(document.at("settings")),
    tree: if is_withdrawn { none } else { Tree.read(root) },
  }
}

// Which edition of which page a file is.
pub data Identity { url: Text, edition: Count }

fn read_identity(document: json.Doc) -> Identity {
  Identity { url: document.at("url").text(min: 1), edition: document.at("edition").int(min: 0) }
}

// Returns what a rejected file was meant to be, if it says so plainly.
pub fn identify(contents: [u8]) -> Identity? {
  // A file that repeats a name is still JSON, but it mustn't give two URLs or two editions.
  document = json.parse_with(contents, json.Options { max_depth, allow_duplicates: true }) catch _ {
    return none
  }

  for name in ["url", "edition"] {
    last = document.at(name)
    for member in try document.root().as_object() {
      if member.name == name and not member.value.equals(last) { return none }
    }
  }

  read_identity(document) catch _ { none }
}
