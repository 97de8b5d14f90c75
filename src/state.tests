import ./findings { Finding }
import ./samples { edition_of, low_contrast, page_with }

fn State.publish(edit self, edition: Edition) {
  for change in @changes_to_publish(edition) else return { @apply(change) }
}

fn State.tell_team(edit self) -> List<Notice> {
  notices = @due_finding_notices()
  for notice in notices { @apply(:notice(notice)) }
  notices
}

fn Notice.finding(self) -> Finding {
  :finding(finding) = @subject else panic("the notice is about a source")
  finding
}

fn checked_by_two() -> State {
  var state = State.new()
  state.apply(:checkers(["axe", "wave"]))
  state
}

test "a finding has every checker's faults and the page's, each once, and the busiest page first" {
  var state = checked_by_two()
  form = "<form>Name<input/></form>"
  state.publish(edition_of(form, url: "/quiet", visits: 1))
  state.publish(edition_of(form, url: "/busy", visits: 9))
  piece = edition_of(form).pieces[0].id
  state.apply(:result(Check { checker: "axe", piece }, [low_contrast]))
  state.apply(:result(Check { checker: "wave", piece }, [low_contrast, Fault { rule: "focus" }]))

  [notice] = state.tell_team() else panic("expected one notice")
  expect (notice.number, notice.event, notice.finding().name) == (1, :opened, "form (Name)")
  expect notice.finding().faults.map(fault => fault.rule) == ["missing-label", "contrast", "focus"]
  expect notice.finding().pages == ["/busy", "/quiet"]
}

// A small portal for a model, in which pages and results arrive in any order.
type Address = a | b | c
type Checker = axe | wave

table Footer | html: Str                        | fails_axe: Bool {
  sound      | "<footer id=sound/>"             | false
  pale       | "<footer id=pale/>"              | true
  deep       | "<footer id=deep><h3/></footer>" | false
}

// A page with no footer is withdrawn.
data Release { address: Address, edition: Int where 0 <= it <= 5, has_h2: Bool, footer: Footer? }
type Step = publish(Release) | answer(Checker, Footer)

fn Release.to_edition(self) -> Edition {
  url = @address.name
  footer = @footer else return Edition { url, page: page_with(@edition, ""), pieces: [] }
  edition_of("<body><h1/>{if @has_h2 { "<h2/>" } else { "" }}{footer.html}</body>", url, @edition)
}

fn State.take_step(edit self, step: Step) {
  match step {
    :publish(release) => @publish(release.to_edition())
    :answer(checker, footer) => {
      check = Check { checker: checker.name, piece: edition_of(footer.html).pieces[0].id }
      @apply(:result(check, if checker is :axe and footer.fails_axe { [low_contrast] } else { [] }))
    }
  }
}

// Returns the newest edition of each page, if that has this footer. Of two with one number, the
// first counts.
fn model_pages(history: [Step], footer: Footer) -> List<Release> {
  releases = history.filter_map(step => if step is :publish(release) { release } else { none })
  Address.all
    .filter_map(
      address => copy releases.filter(one => one.address == address).min_by(one => -one.edition)
    )
    .filter(newest => newest.footer == footer)
}

fn model_affected_pages(history: [Step], footer: Footer) -> List<Text> {
  is_known_bad = footer.fails_axe and history.has(:answer(:axe, footer))
  model_pages(history, footer)
    .filter(page => is_known_bad or (footer is :deep and not page.has_h2))
    .map(page => copy page.address.name)
}

fn model_awaits_result(history: [Step], footer: Footer) -> Bool {
  not model_pages(history, footer).is_empty()
    and Checker.all.any(checker => not history.has(:answer(checker, footer)))
}

test "the notices and the findings agree with a model, whatever the order" (steps: List<Step>) {
  var state = checked_by_two(), told = Set<Text>(), notice_count = 0
  for at, step in steps {
    told_before = copy told
    state.take_step(step)
    for notice in state.tell_team() {
      notice_count += 1
      expect notice.number == notice_count
      expect told.has(notice.finding().name) == (notice.event is :gone)
      if notice.event is :gone {
        told.swap_remove(notice.finding().name)
      } else {
        told.add(notice.finding().name)
      }
    }

    current = findings.describe(state.audit, state.catalog, state.audit.faulty_pieces())
    for footer in Footer.all {
      name = "footer#{footer.name}"
      affected = model_affected_pages(steps[..at + 1], footer)
      is_held_open = told_before.has(name) and model_awaits_result(steps[..at + 1], footer)
      expect told.has(name) == (not affected.is_empty() or is_held_open)
      expect current.filter(finding => finding.name == name).flat_map(finding => finding.pages)
        == affected
    }
  }
}
