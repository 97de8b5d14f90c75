// Compares a running worker with a model of the whole program, on drawn histories.
import server/scenarios { main_host, start_command, wait, write_file }
import ../main { with_small_sizes }
import ./lab { Bench, Lab }
import ./releases { Address, Flaw, Release }
import ./site { all_notices, publish, standings }

with scenarios, Bench = Lab {}

type Happening = publish(Release) | spoil(Release, Flaw) | moment | whole_check | kill | power_cut
type History = List<Happening> where it.size <= 14

// Of two with the same edition, the first counts.
fn newest(releases: [Release]) -> List<Release> {
  Address.all.filter_map(
    address => copy releases.filter(one => one.address == address).min_by(one => -one.edition)
  )
}

fn Release.final_verdict(self) -> Str {
  if @footer is none { return "withdrawn" }
  if @pieces().any(id => id.contains("pale")) { "failed" } else { "passed" }
}

// The highest edition of all decides, and one that was read goes before one that was rejected.
fn model_standings(readable: [Release], rejected: [Release]) -> List<Text> {
  newest(readable + rejected).map(top => {
    was_read = readable.any(one => one.address == top.address and one.edition == top.edition)
    "/{top.address} {top.edition} {if was_read { top.final_verdict() } else { "rejected" }}"
  })
}

// Returns the pieces whose findings or sources are open, to a team that has read every notice. The
// checker's faults have no `at`, so a source is named as its piece is.
fn open_by_notices(by_source: Bool) -> Set<Text> {
  var open = Set<Text>()
  for notice in all_notices() {
    name = notice.name()
    id = name.cut('#').1 else panic("each piece has an id")
    expect (notice.kind() == "source") == by_source and open.has(id) == (notice.event is :gone)
    if notice.event is :gone { open.swap_remove(id) } else { open.add(id) }
  }

  open
}

fn compare_with_model(history: History, by_source: Bool) {
  with_small_sizes(() => {
    command =
      "run site --checker axe --jobs 2 --batch 2{if by_source { " --by-source" } else { "" }}"
    var process = start_command(command), releases = List<Release>(), restarts = 0
    var rejected = List<Release>()
    for number, happening in history {
      match happening {
        :publish(release) => {
          write_file("site/inbox/{number.zero_pad(2)}.json", release.json())
          releases.push(release)
        }
        :spoil(release, flaw) => {
          write_file("site/inbox/{number.zero_pad(2)}.json", release.spoiled(flaw))
          if flaw.names_edition { rejected.push(release) }
        }
        :moment => wait(2s)
        :whole_check => wait(12s)
        :kill | :power_cut => {
          if happening is :kill { main_host().kill() } else { main_host().power_loss() }
          process = start_command(command)
          restarts += 1
        }
      }
    }

    wait(1m)
    expect process.exit_code() is none
    expect standings() == model_standings(releases, rejected)

    published = newest(releases).flat_map(page => page.pieces())
    expect open_by_notices(by_source) == Set.of(published.filter(id => id.contains("pale")))

    // Only a check that a restart cut short may be repeated.
    seen = Bench.seen()
    expect published.all(id => seen.asked.has(id))
    expect seen.asked.all(id => seen.asked.count(other => other == id) <= 1 + restarts)
  })
}

test "a worker that sends notices about findings ends up agreeing with a model, whatever happens" (
  history: History,
) {
  compare_with_model(history, by_source: false)
}

test "a worker that sends notices about sources ends up agreeing with a model, whatever happens" (
  history: History,
) {
  compare_with_model(history, by_source: true)
}
