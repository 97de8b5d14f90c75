// Draws random pages. They're made of few tags, ids and texts, so that their parts often meet.
import json
import random
import ./publication { Publication }
import ./tree { Tree }

pub data Node { tag: Text, attrs: Map<Text, Text>, children: List<Content> }
pub type Content = text(Text) | node(Node)

// An attribute is written as "name=value". What's listed twice is drawn twice as often.
pub data Palette { tags: List<Text>, attrs: List<Text>, texts: List<Text> }

const pages_per_seed = 10
const max_depth = 5

pub fn Palette.draw_pages(self, seed: Int) -> List<Node> {
  var rng = random.new(seed)
  List.filled_by(pages_per_seed, _ => @draw(edit rng, 1 + rng.below(max_depth)))
}

fn Palette.draw(self, edit rng: random.Rng, levels_below: Int) -> Node {
  var node = Node { tag: pick(edit rng, @tags), attrs: Map(), children: [] }
  for _ in 0..rng.below(3) {
    attribute = pick(edit rng, @attrs)
    (name, value) = attribute.cut('=')
    node.attrs[name] = value else ""
  }

  for _ in 0..rng.below(5) {
    if levels_below > 0 and rng.chance(0.75) {
      node.children.push(:node(@draw(edit rng, levels_below - 1)))
    } else if rng.chance(0.5) {
      node.children.push(:text(pick(edit rng, @texts)))
    }
  }

  node
}

fn pick(edit rng: random.Rng, choices: [Text]) -> Text { choices[rng.below(choices.size)] }

// As a portal may, this leaves out what's empty.
pub fn Node.json(self) -> Text {
  var members: List<Text> = ["\"tag\":{json.quote(@tag)}"]
  if not @attrs.is_empty() { members.push("\"attrs\":{json.encode(@attrs)}") }
  children = @children.map(child => match child {
    :text(text) => json.quote(text)
    :node(inner) => inner.json()
  })

  if not children.is_empty() { members.push("\"children\":[{children.join(",")}]") }
  "\{{members.join(",")}}"
}

pub fn Node.publication(self) -> Publication {
  Publication.parse("\{\"url\":\"/\",\"edition\":1,\"root\":{@json()}}")
}

pub fn Node.tree(self) -> Tree { @publication().tree else panic("the page isn't withdrawn") }
