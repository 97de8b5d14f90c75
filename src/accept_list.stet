// Reads the team's list of false alarms, which has a source's id on each line.
import error
import io
import unicode
import ./origins { SourceId }

type BadLine { number: Int }

const id_digits = ascii_set("0123456789abcdef")
const id_size = 64

pub fn read(file: Path) -> Set<SourceId> {
  // A reason is only for people, so it may be in another encoding.
  parse(io.read(file).utf8_lossy()) catch BadLine(bad) {
    fail error.other(
      "{file.display()}: line {bad.number}: expected a source's id, of 64 lower-case hex digits"
    )
  }
}

fn parse(text: Str) -> Set<SourceId> {
  var ids = Set<SourceId>()
  for at, untrimmed in text.lines() {
    line = unicode.trim(untrimmed)
    if line.is_empty() or line.starts_with("#") { continue }
    ids.add(id_on(line) else fail BadLine { number: at + 1 })
  }

  ids
}

fn id_on(line: Str) -> Str? {
  if line.skip(0, id_digits) != id_size { return none }
  if line.get(id_size) is some(next) and next is not ' ' | '\t' { return none }
  line[..id_size]
}
