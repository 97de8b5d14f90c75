// Names an element for people, by its tag, its attributes and its first words.

// A piece is named after its root, as in `footer#end (Contact us)`.
pub fn for_piece(tag: Str, attrs: Map<Text, Text>, caption: Caption) -> Text {
  if caption.words.is_empty() { return selector(tag, attrs) }
  "{selector(tag, attrs)} ({caption.words.join(" ")})"
}

const address_chars_in_name = 60

// A source's element is often an image or a link, so its address is added, as in `img crest.png`.
pub fn for_source(tag: Str, attrs: Map<Text, Text>, caption: Caption) -> Text {
  name = for_piece(tag, attrs, caption)
  address = attrs.get("src") else attrs.get("href") else return name
  "{name} {address.first_chars(address_chars_in_name)}"
}

// As in `nav#menu`, `input[name=q]` or `div.banner`.
pub fn selector(tag: Str, attrs: Map<Text, Text>) -> Text {
  if attrs.get("id") is some(id) { return "{tag}#{id}" }
  if attrs.get("name") is some(name) { return "{tag}[name={name}]" }
  if attrs.get("class")?.words().first() is some(class) { return "{tag}.{class}" }
  tag
}

// The first words in an element, which go into its name.
pub data Caption { words: List<Text> = [] }

const words_in_name = 6

pub fn Caption.is_full(self) -> Bool { @words.size == words_in_name }

pub fn Caption.add(edit self, text: Str) {
  for word in text.words() {
    if @is_full() { break }
    @words.push(word)
  }
}
