// The whole-page checks, as `status` and `sources` show them. page_checks.tests has their model.
import server/scenarios
import ../main { with_tool }
import ../samples { page_json }
import ./lab { Bench, Lab }
import ./site { accept_all, current_sources, take_in, verdicts }

with scenarios, Bench = Lab {}

// Takes in a page for each of these, the busiest first. Returns each source's name and messages.
fn sources_in_bodies(bodies: [Text]) -> List<Text> {
  _ = take_in(List.filled_by(bodies.size, at => {
    page_json("/{at}", 1, "<body>{bodies[at]}</body>", bodies.size - at)
  }))

  current_sources()
    .flat_map(source => source.messages.map(message => "{source.name}: {source.rule}: {message}"))
}

test "each kind of broken reference fails its page, unless a script may add the target later" {
  with_tool(() => {
    expect sources_in_bodies([
      "<button aria-controls=nope>Menu</button>",
      "<div aria-owns=here+lost aria-activedescendant=first aria-details=more aria-flowto=next>"
        + "List</div><p id=here>Here</p>",
      "<input name=pin title=PIN aria-invalid=true aria-errormessage=error/>",
      "<button aria-expanded=true aria-controls=panel>Less</button>",
      "<button aria-expanded=false aria-controls=panel aria-describedby=hint>More</button>",
      "<button aria-controls=links>Menu</button><nav id=links hidden>Links</nav>"
        + "<button aria-selected=false aria-controls=later aria-owns=later>Tab</button>"
        + "<input title=A aria-errormessage=later/>"
        + "<input title=B aria-invalid=false aria-errormessage=later/>"
        + "<p hidden aria-controls=nope>Old</p><p aria-owns>Empty</p>",
    ])
      == [
        "button (Menu): broken-reference: aria-controls names nope, which isn't on the page",
        "div (List): broken-reference: aria-activedescendant names first, which isn't on the page",
        "div (List): broken-reference: aria-details names more, which isn't on the page",
        "div (List): broken-reference: aria-flowto names next, which isn't on the page",
        "div (List): broken-reference: aria-owns names lost, which isn't on the page",
        "input[name=pin]: broken-reference: aria-errormessage names error, which isn't on the page",
        "button (Less): broken-reference: aria-controls names panel, which isn't on the page",
        "button (More): broken-reference: aria-describedby names hint, which isn't on the page",
      ]

    expect verdicts() == "failed failed failed failed failed pending"
    expect verdicts(accept_all()) == "pending pending pending pending pending pending"
  })
}

test "a page fails if a field's only label is its own content" {
  with_tool(() => {
    expect sources_in_bodies([
      "<select id=c aria-labelledby=c><option>UK</option></select>",
      "<textarea id=c aria-labelledby=c>hi</textarea>",
      "<label><input list=l/><datalist id=l><option>Leeds</option></datalist></label>",
      "<select name=year aria-labelledby=o><option id=o>2027</option></select>",
      "<span id=t>Country</span><select id=c aria-labelledby=t+c><option>UK</option></select>"
        + "<label>Town<input list=l/></label>"
        + "<datalist id=l><select><option>Leeds</option></select></datalist>",
    ])
      == [
        "select#c (UK): missing-label: the field has no label",
        "textarea#c (hi): missing-label: the field has no label",
        "input: missing-label: the field has no label",
        "select[name=year] (2027): missing-label: the field has no label",
      ]

    expect verdicts() == "failed failed failed failed pending"
  })
}

test "a page fails if it skips a level, by the first role that a screen reader knows" {
  with_tool(() => {
    expect sources_in_bodies([
      "<h1>a</h1><h4 role=title>b</h4>",
      "<h1>a</h1><p role=title+heading+none aria-level=3>b</p>",
      "<h1>a</h1><h4 role=doc-subtitle>s</h4><h2 role=title>b</h2><h3>c</h3>"
        + "<h6 role=none+heading>d</h6>",
    ])
      == [
        "h4 (b): heading-order: a heading of level 4 skips level 2",
        "p (b): heading-order: a heading of level 3 skips level 2",
      ]

    expect verdicts() == "failed failed pending"
  })
}
