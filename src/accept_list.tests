const crest = "0123456789abcdef".repeat(4)
const search = "f".repeat(64)

expect parse("").is_empty()
expect parse("\n \t\r\n# {crest}\n  #{search}").is_empty()
expect parse("{crest}\n{search}\n{crest} again") == Set.of([crest, search])
expect parse("\u{feff}{crest}\r\n") == Set.of([crest])

test "neither white space around a line nor a reason matters, even one that has an id" {
  space = each("", " ", "\t ", "\r", "\u{b}", "\u{c}", "\u{a0}")
  reason = each("", " a photo", "\tcafé # see the guide", " \t {search}")
  expect parse("{space}{crest}{reason}{space}\n{space}\n{space}# note") == Set.of([crest])
}

test "any other line is refused, by the first one's number among all the lines" {
  bad = each(
    crest[1..],
    "{crest[1..]} cut short",
    "{crest}0",
    "{crest[1..]}g",
    "{crest[1..]}é",
    crest.upper_ascii(),
    "0x{crest}",
    "\"{crest}\"",
    "{crest},{search}",
    "{crest}# why",
    "{crest}\r{search}",
    "{crest}\u{a0}why",
    "why {crest}",
  )

  expect parse(bad) fails BadLine { number: 1 }
  expect parse("# note\r\n\r\n{search}\n \n{bad}\nworse\n") fails BadLine { number: 5 }
}

test "no reason or comment accepts anything, or spoils the list" (words: Text) {
  line = words.replace("\n", " ")
  expect parse("#{line}\n{crest} {line}\n") == Set.of([crest])
}
