// Compares the sources, their notices and the effect of accepting them with a model, which knows
// elements by name and reads no markup.
import random
import ./audit { Verdict }
import ./editions
import ./false_alarms
import ./samples { edition_of, page_with }
import ./state { State }
import ./printed

table Part | html: Str | element: Str {
  crest    | "<img/>"  | "img"
  link     | "<a/>"    | "a"
  heading  | "<h3/>"   | "h3"
}

// Any difference makes another piece, but the theme doesn't make another element.
data Footer { parts: List<Part>, is_dark: Bool }

fn Footer.words(self) -> Text { @parts.map(part => part.name).join(" ") }
fn Footer.element(self) -> Text { "footer ({@words()})" }

fn Footer.in_page(self, headings: Str) -> Text {
  parts = @parts.map(part => part.html).join("")
  "<body class={@is_dark}>{headings}<footer>{@words()}{parts}</footer></body>"
}

fn Footer.piece(self) -> PieceId { edition_of(@in_page("")).pieces[0].id }

type Checker = axe | wave

// Returns each fault with the name of its element.
fn Checker.faults_in(self, footer: Footer) -> List<(Text, Fault)> {
  var found = List<(Text, Fault)>()
  for index, part in footer.parts {
    at = "footer > {part.element}:nth-child({index + 1})"
    if part is :crest and self is :axe { found.push(("img", Fault { rule: "alt", at })) }
    if part is not :heading and footer.is_dark {
      found.push((part.element, Fault { rule: "contrast", message: "says {self}", at }))
    }

    if part is :link and self is :wave and footer.is_dark {
      found.push((footer.element(), Fault { rule: "focus", at: "a:focus" }))
    }
  }

  found
}

// A page with no footer is withdrawn.
data Release { url: Text, edition: Size, visits: Size, has_h2: Bool, footer: Footer? }

type Step =
  | publish(Release)
  | reject(Release)
  | answer(Checker, Footer)
  | use_checkers(List<Checker>)
  | compact
  | restart
  | tell_findings

fn draw_footer(edit rng: random.Rng) -> Footer {
  Footer {
    parts: List.filled_by(1 + rng.below(2), _ => Part.all[rng.below(3)]),
    is_dark: rng.chance(0.5),
  }
}

// Editions mostly rise, and the footers are few, so that most answers are for a published one.
fn draw_step(edit rng: random.Rng, number: Size, footers: [Footer]) -> Step {
  footer = footers[rng.below(footers.size)]
  release = Release {
    url: "/{rng.below(3)}",
    edition: number + rng.below(8),
    visits: rng.below(3),
    has_h2: rng.chance(0.5),
    footer: if rng.chance(0.8) { footer } else { none },
  }

  match rng.below(20) {
    0 => :use_checkers(if rng.chance(0.5) { [Checker.all[rng.below(2)]] } else { [:wave, :axe] })
    1 => :compact
    2 => :restart
    3 => :tell_findings
    4 => :reject(release)
    5..=10 => :answer(Checker.all[rng.below(2)], footer)
    else => :publish(release)
  }
}

// A source is an element's name and a rule.
data Named { element: Text, rule: Text }

type Model {
  pages: Map<Text, Release> = Map(),
  rejected: List<Release> = [],
  checkers: List<Checker> = [:axe, :wave],
  answered: Set<(Checker, Footer)> = Set(),
}

// Returns true for a newly published edition or a change of checkers.
fn Model.take_step(edit self, step: Step) -> Bool {
  match step {
    :publish(release) if release.edition > (@pages.get(release.url)?.edition else -1) => {
      @pages[release.url] = release
      return true
    }
    :reject(release) => @rejected.push(release)
    :use_checkers(checkers) => return replace(edit @checkers, checkers) != checkers
    :answer(checker, footer) => _ = @answered.add((checker, footer))
    else => {}
  }

  false
}

fn Model.faults_on(self, page: Release) -> List<(Text, Fault)> {
  footer = page.footer else return []
  var found = @checkers
    .filter(checker => @answered.has((checker, footer)))
    .flat_map(checker => checker.faults_in(footer))
  if footer.parts.has(:heading) and not page.has_h2 {
    found.push(
      ("h3", Fault { rule: "heading-order", message: "a heading of level 3 skips level 2" })
    )
  }

  found
}

// The ids are left empty.
fn Model.sources(self) -> Map<Named, Source> {
  var found = Map<Named, Source>()
  for page in @pages.values().sorted_by(page => (-page.visits, page.url[..])) {
    for (name, fault) in @faults_on(page) {
      named = Named { element: name, rule: fault.rule }
      edit source = found.get_or_insert(named, Source { id: "", rule: fault.rule, name })
      if not source.pages.has(page.url) {
        source.pages.push(page.url)
        source.visits += page.visits
      }

      if fault.message != "" { source.messages.push_unique(fault.message) }
      source.pieces.push_unique((page.footer else panic("it has a fault")).piece())
      source.messages.sort()
      source.pieces.sort()
    }
  }

  found
}

fn Model.awaits(self, element: Str) -> Bool {
  @pages.any((_, page) => {
    page.footer is some(footer)
      and (footer.element() == element or footer.parts.any(part => part.element == element))
      and @checkers.any(checker => not @answered.has((checker, footer)))
  })
}

// The state, and what a running worker keeps beside it.
type Portal { state: State, traces: Traces = Traces.new() }

fn Portal.take_step(edit self, step: Step) {
  match step {
    :publish(release) => {
      var edition = editions.Edition {
        url: release.url,
        page: page_with(release.edition, ""),
        pieces: [],
      }

      if release.footer is some(footer) {
        html = footer.in_page(if release.has_h2 { "<h2/>" } else { "" })
        edition = edition_of(html, release.url, release.edition, release.visits)
      }

      for change in @state.changes_to_publish(edition) else return { @state.apply(change) }
    }
    :reject(release) => @state.apply(:rejected(release.url, release.edition))
    :answer(checker, footer) => {
      faults = checker.faults_in(footer).map(((_, fault)) => fault)
      @state.apply(:result(Check { checker: checker.name, piece: footer.piece() }, faults))
    }
    :use_checkers(checkers) => @state.apply(:checkers(checkers.map(one => copy one.name)))
    :compact => {
      @state.forget_unpublished_pieces()
      var rebuilt = State.new()
      @state.each_change_to_rebuild(change => rebuilt.apply(change))
      @state = rebuilt
    }
    :restart => @traces = Traces.new()
    :tell_findings => for notice in @state.due_finding_notices() { @state.apply(:notice(notice)) }
  }
}

// Returns the sources that were called gone, and those that were opened.
fn Portal.tell_team(edit self) -> (List<Source>, List<Source>) {
  var gone = List<Source>(), opened = List<Source>()
  for notice in @state.due_source_notices(edit @traces) {
    :source(source, _) = notice.subject else panic("the notice is about a finding")
    expect notice.number == @state.ledger.last_number + 1
    expect notice.event is :opened or opened.is_empty()
    if notice.event is :gone { gone.push(source) } else { opened.push(source) }
    @state.apply(:notice(notice))
  }

  (gone, opened)
}

fn Portal.sources(self) -> List<Source> {
  var traces = Traces.new()
  list(@state.audit, @state.catalog, edit traces)
}

fn Source.named(self) -> Named { Named { element: @name, rule: @rule } }

test "the sources and their notices agree with a model, whatever happens" (seed: Int) {
  var rng = random.new(seed)
  footers = List.filled_by(5, _ => draw_footer(edit rng))
  var model = Model {}, portal = Portal { state: State.new() }
  portal.take_step(:use_checkers(model.checkers))

  // `settled` has the sources that have gone since anything happened that could reopen one.
  var open = Map<Named, SourceId>(), settled = Set<Named>()
  for number in 0..50 {
    step = draw_step(edit rng, number, footers)
    portal.take_step(step)
    if model.take_step(step) { settled.clear() }

    listed = portal.sources()
    expected = model.sources()
    expect listed.size == expected.size
    expect Map.of(listed, source => (source.named(), Source { ..source, id: "" })) == expected
    expect listed.map(source => (-source.visits, -source.pages.size, source.id)).is_sorted()
    expect not settled.any(named => expected.has(named))

    // News that comes close together shares a review.
    if rng.chance(0.3) { continue }
    before = portal.state.audit
    (gone, opened) = portal.tell_team()
    expect portal.state.audit == before
    expect opened == listed.filter(source => not open.has(source.named()))
    expect gone
      == open
        .filter((named, _) => not expected.has(named) and not model.awaits(named.element))
        .map((named, id) => Source { id, rule: named.rule, name: named.element })
        .sorted_by(source => source.id[..])

    for source in opened { open[source.named()] = source.id }
    for source in gone {
      open.swap_remove(source.named())
      settled.add(source.named())
    }
  }
}

// Returns the page's verdict and its faulty pieces. Only a footer ever has a fault.
fn Model.status(self, page: Release, accepted: Set<Named>) -> (Verdict, List<PieceId>) {
  is_faulty = @faults_on(page)
    .any(((element, fault)) => not accepted.has(Named { element, rule: fault.rule }))
  faulty: List<PieceId> = if page.footer is some(footer) and is_faulty {
    [footer.piece()]
  } else {
    []
  }

  if @rejected.any(bad => bad.url == page.url and bad.edition > page.edition) {
    return (:rejected, faulty)
  }

  footer = page.footer else return (:withdrawn, faulty)
  if is_faulty { return (:failed, faulty) }
  is_checked = @checkers.all(checker => @answered.has((checker, footer)))
  (if is_checked { :passed } else { :pending }, faulty)
}

// The model only has answers for footers, so the other pieces are found clean at once.
fn Portal.pass_other_pieces(edit self) {
  for piece in @state.catalog.values() {
    if printed.root_of(piece).tag == `"footer"` { continue }
    for checker in Checker.all {
      @state.apply(:result(Check { checker: checker.name, piece: piece.id }, []))
    }
  }
}

test "verdicts agree with the model, whichever sources are accepted" (seed: Int) {
  var rng = random.new(seed)
  footers = List.filled_by(3, _ => draw_footer(edit rng))
  var model = Model {}, portal = Portal { state: State.new() }
  portal.take_step(:use_checkers(model.checkers))

  // This keeps the sources that have gone, since a list may still have them.
  var seen = Map<Named, SourceId>()
  for number in 0..40 {
    step = draw_step(edit rng, number, footers)
    portal.take_step(step)
    portal.pass_other_pieces()
    _ = model.take_step(step)
    for source in portal.sources() { seen[source.named()] = source.id }

    accepted = seen.filter((_, _) => rng.chance(0.7))
    var traces = Traces.new()
    state = portal.state
    judged =
      false_alarms.leave_out(state.audit, state.catalog, edit traces, Set.of(accepted.values()))
    for url, release in model.pages {
      (verdict, faulty) = model.status(release, Set.of(accepted.keys()))
      page = judged.pages[url]
      expect judged.standing(url)?.verdict == verdict
      expect page.pieces.keys().filter(piece => judged.is_affected(page, piece)) == faulty
      expect page.pieces.keys() == state.audit.pages[url].pieces.keys()
    }
  }
}
