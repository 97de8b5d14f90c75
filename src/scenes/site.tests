// What a portal and its team do in a scene: publish pages, run the worker and read its results.
import exec
import io
import json { Json }
import server/scenarios {
  CommandResult, main_host, read_file, read_file_bytes, run_command, write_file,
}
import ../findings { Finding }
import ../notices { Event }
import ../samples { page_json }
import ../sources { Source }
import ./lab { Bench, Lab }

with scenarios, Bench = Lab {}

pub fn publish(name: Str, edition: Int = 1, text: Str = "", footer: Str = "", visits: Int = 0) {
  html = "<main id={name}>{text}<footer id=footer>{footer}</footer></main>"
  write_file("site/inbox/{name}.json", page_json("/{name}", edition, html, visits))
}

// An attribute has to be a string.
pub fn misprinted(url: Str, edition: Int) -> Text {
  page_json(url, edition, "<main><input tabindex=0/></main>").replace(`"0"`, "0")
}

pub fn run_once(options: Str = "") -> CommandResult {
  run_command("run site --checker axe --once {options}")
}

// Leaves a finding open, and enough new pages in the inbox to have the log compacted.
pub fn prepare_to_compact() {
  publish("a", footer: "pale and outdated")
  _ = run_once()
  publish("a", edition: 2)
  publish("b", text: "pale", footer: "long ".repeat(200))
  publish("c", text: "longer ".repeat(500))
}

// The worker takes in the inbox, and then stops, so every piece stays unchecked.
pub fn take_in(files: [Text]) -> CommandResult {
  Exec.only_scripts = true
  for at, text in files { write_file("site/inbox/{at}.json", text) }
  ran = run_once()
  expect ran.exit_code == 1 and ran.stdout == ""
  ran
}

pub fn files_in(folder: Str) -> List<Text> {
  main_host().run_function(() => io.list_names("site/{folder}") catch e {
    if e.reason is :missing { [] } else { panic("can't list: {e}") }
  })
}

pub fn contents_of(folder: Str) -> Map<Text, List<u8>> {
  Map.of(
    files_in(folder),
    name => (name, read_file_bytes("site/{folder}/{name}") else panic("it was listed")),
  )
}

pub fn remove(path: Path) {
  main_host().run_function(() => io.remove_tree(path) catch e { panic("can't remove: {e}") })
}

pub fn status(options: Str = "") -> List<Text> {
  run_command("status site {options}").stdout.lines().map(line => copy line)
}

pub fn status_line(
  url: Str,
  edition: Int,
  verdict: Str,
  unchecked: [Text] = [],
  faulty: [Text] = [],
) -> Text {
  "\{\"url\":\"{url}\",\"edition\":{edition},\"verdict\":\"{verdict}\","
    + "\"unchecked\":{json.encode(copy unchecked)},\"faulty\":{json.encode(copy faulty)}}"
}

data ShownPage is Json {
  url: Text,
  edition: Int,
  verdict: Text,
  unchecked: List<Text>,
  faulty: List<Text>,
}

fn shown_pages(options: Str) -> List<ShownPage> {
  status(options).map(line => json.try_decode<ShownPage>(line) else panic("bad status: {line}"))
}

pub fn verdicts(options: Str = "") -> Text {
  shown_pages(options).map(page => page.verdict).join(" ")
}

pub fn standings() -> List<Text> {
  shown_pages("").map(page => "{page.url} {page.edition} {page.verdict}")
}

pub fn source_lines() -> List<Text> {
  ran = run_command("sources site")
  expect ran.exit_code == 0 and ran.stderr == ""
  ran.stdout.lines().map(line => copy line)
}

pub fn current_sources() -> List<Source> { source_lines().map(line => json.decode<Source>(line)) }

// Lists the sources that are known now, and returns the option that accepts them.
pub fn accept_all() -> Str {
  write_file("accepted.txt", current_sources().map(source => source.id).join("\n"))
  "--accept accepted.txt"
}

pub data NoticeFile is Json { number: Int, event: Event, finding: Finding?, source: Source? }
  where (finding is none) != (source is none)

pub fn NoticeFile.kind(self) -> Str {
  if @source is none { "finding" } else { "source" }
}

pub fn NoticeFile.name(self) -> Text { @finding?.name else @source?.name else panic("it has one") }

pub fn notice_name(number: Int) -> Text { "{number.zero_pad(8)}.json" }

// Returns those in notices/, in order. A name that begins with a dot is a save that was cut short.
pub fn waiting_notices() -> List<NoticeFile> {
  files_in("notices").filter(name => not name.starts_with(".")).map(name => {
    text = read_file("site/notices/{name}") else panic("it was listed")
    notice = json.try_decode<NoticeFile>(text) else panic("a notice is damaged")
    expect name == notice_name(notice.number)
    notice
  })
}

// The same, for a team that has removed none, so no number may be missing.
pub fn all_notices() -> List<NoticeFile> {
  found = waiting_notices()
  for at, notice in found { expect notice.number == at + 1 }
  found
}

// Returns all the notices, which have to be about findings, each as its event and its pages.
pub fn notices() -> List<Text> {
  all_notices().map(notice => {
    finding = notice.finding else panic("the notice is about a source")
    "{notice.event} {finding.pages.join(" ")}".trim()
  })
}
