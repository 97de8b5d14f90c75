// What a portal and its team do in a scene: publish pages, run the worker and read its results.
import exec
import io
import json { Json }
import server/scenarios {
  CommandResult, main_host, read_file, read_file_bytes, run_command, write_file,
}
import ../findings { Event, Finding }
import ../samples { page_json }
import ../sources { Source }
import ./lab { Bench, Lab }

with scenarios, Bench = Lab {}

pub fn publish(name: Str, edition: Int = 1, text: Str = "", footer: Str = "", visits: Int = 0) {
  html = "<main id={name}>{text}<footer id=footer>{footer}</footer></main>"
  write_file("site/inbox/{name}.json", page_json("/{name}", edition, html, visits))
}

// An attribute has to be a string.
pub fn misprinted(url: Str, edition: Int) -> Text {
  page_json(url, edition, "<main><input tabindex=0/></main>").replace(`"0"`, "0")
}

pub fn run_once(options: Str = "") -> CommandResult {
  run_command("run site --checker axe --once {options}")
}

// The worker takes in the inbox, and then stops, so every piece stays unchecked.
pub fn take_in(files: [Text]) -> CommandResult {
  Exec.only_scripts = true
  for at, text in files { write_file("site/inbox/{at}.json", text) }
  ran = run_once()
  expect ran.exit_code == 1 and ran.stdout == ""
  ran
}

pub fn files_in(folder: Str) -> List<Text> {
  main_host().run_function(() => io.list_names("site/{folder}") catch e {
    if e.reason is :missing { [] } else { panic("can't list: {e}") }
  })
}

pub fn contents_of(folder: Str) -> Map<Text, List<u8>> {
  Map.of(
    files_in(folder),
    name => (name, read_file_bytes("site/{folder}/{name}") else panic("it was listed")),
  )
}

pub fn remove(path: Path) {
  main_host().run_function(() => io.remove_tree(path) catch e { panic("can't remove: {e}") })
}

pub fn status() -> List<Text> {
  run_command("status site").stdout.lines().map(line => copy line)
}

pub fn status_line(
  url: Str,
  edition: Int,
  verdict: Str,
  unchecked: [Text] = [],
  faulty: [Text] = [],
) -> Text {
  "\{\"url\":\"{url}\",\"edition\":{edition},\"verdict\":\"{verdict}\","
    + "\"unchecked\":{json.encode(copy unchecked)},\"faulty\":{json.encode(copy faulty)}}"
}

pub fn verdicts(options: Str = "") -> Text {
  lines = run_command("status site {options}").stdout
  lines.lines().map(line => json.parse(line).at("verdict").text()).join(" ") catch e {
    panic("bad status: {e}")
  }
}

pub fn standings() -> List<Text> {
  status().map(line => {
    page = json.parse(line)
    "{page.at("url").text()} {page.at("edition").int()} {page.at("verdict").text()}"
  })
}

pub fn source_lines() -> List<Text> {
  ran = run_command("sources site")
  expect ran.exit_code == 0 and ran.stderr == ""
  ran.stdout.lines().map(line => copy line)
}

pub fn current_sources() -> List<Source> { source_lines().map(line => json.decode<Source>(line)) }

// Lists the sources that are known now, and returns the option that accepts them.
pub fn accept_all() -> Str {
  write_file("accepted.txt", current_sources().map(source => source.id).join("\n"))
  "--accept accepted.txt"
}

pub data FindingFile is Json { number: Int, event: Event, finding: Finding }

pub data SourceFile is Json { number: Int, event: Event, source: Source }

// Returns the delivered notices, each as its event and its pages.
pub fn notices() -> List<Text> {
  var found = List<Text>()
  while read_file("site/notices/{(found.size + 1).zero_pad(8)}.json") is some(text) {
    notice = json.try_decode<FindingFile>(text) else panic("a notice is damaged")
    found.push("{notice.event} {notice.finding.pages.join(" ")}".trim())
  }

  found
}
