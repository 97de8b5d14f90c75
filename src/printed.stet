// Reads a piece's elements back from its content, which is all that's kept of a page. The JSON
// parser won't do, since it stops at 1 GiB, and a piece may be larger than the file that it came
// in. So this relies on the exact form that pieces.stet writes.
import json
import ./element_names { Caption }
import ./pieces { Piece }

// An element as `split` prints it. Each Str here is JSON, so a string has its quotes and escapes.
pub data Printed { whole: Str, tag: Str, attrs: Str, children: List<Child> }

pub type Child = text(Str) | hole(Str) | element(Printed)

pub fn root_of(piece: Piece) -> Printed {
  // This can't come sooner, since a setting is a string, and `inherited` and `nesting` hold lists.
  at = piece.content.find_bytes(`"root":{"tag":`) else panic("a piece has a root")
  var reader = Reader { rest: piece.content[at..] }
  reader.pass(`"root":`)
  :element(root) = reader.child() else panic("a piece's root is an element")
  root
}

pub fn unquote(string: Str) -> Text { json.unquote(string) else panic("it was read as a string") }

pub fn Printed.attributes(self) -> Map<Text, Text> {
  var reader = Reader { rest: @attrs }, attrs = Map<Text, Text>()
  reader.each_attribute((name, value) => attrs[unquote(name)] = unquote(value))
  attrs
}

pub fn Printed.caption(self) -> Caption {
  var caption = Caption {}
  @add_words(edit caption)
  caption
}

fn Printed.add_words(self, edit caption: Caption) {
  for child in @children {
    if caption.is_full() { break }
    match child {
      :text(string) => caption.add(unquote(string))
      :hole(_) => {}
      :element(inner) => inner.add_words(edit caption)
    }
  }
}

type Reader { rest: Str }

fn Reader.child(edit self) -> Child {
  start = @rest
  if not @skip(`{"tag":`) { return :text(@string()) }
  tag = @string()
  if @skip(`,"hole":true}`) { return :hole(@read_since(start)) }

  @pass(`,"attrs":`)
  attrs_start = @rest
  @each_attribute((_, _) => {})
  attrs = @read_since(attrs_start)

  var children = List<Child>()
  @pass(`,"children":[`)
  while not @skip("]}") {
    children.push(@child())
    _ = @skip(",")
  }

  :element(Printed { whole: @read_since(start), tag, attrs, children })
}

fn Reader.each_attribute(edit self, visit: fn(Str, Str)) {
  @pass("\{")
  while not @skip("}") {
    name = @string()
    @pass(":")
    visit(name, @string())
    _ = @skip(",")
  }
}

const quote_or_escape = ascii_set(`"\`)

fn Reader.string(edit self) -> Str {
  start = @rest
  @pass(`"`)
  loop {
    at = @rest.find_in(quote_or_escape) else panic("a string is closed")
    @rest = @rest[at..]
    if @skip(`"`) { return @read_since(start) }
    @rest = @rest[2..]
  }
}

fn Reader.skip(edit self, token: Str) -> Bool {
  @rest = @rest.strip_prefix(token) else return false
  true
}

fn Reader.pass(edit self, token: Str) {
  if not @skip(token) { panic("a piece is as pieces.stet wrote it") }
}

fn Reader.read_since(self, start: Str) -> Str {
  from start

  start[..start.size - @rest.size]
}
