import ./findings { Finding }
import ./notices { Event }
import ./sources { Source }

test "a notice about a finding has the finding" {
  finding = Finding { piece: "p1", name: "nav" }
  expect file_content(Notice { number: 7, event: :gone, subject: :finding(finding) })
    == `{"number":7,"event":"gone","finding":{"piece":"p1","name":"nav","faults":[],"pages":[]}}`
}

fn about_crest(event: Event, take pages: List<Text>) -> Notice {
  source = Source { id: "s1", rule: "image-alt", name: "img crest.png", pages }
  Notice { number: 2, event, subject: :source(source, [0; 32]) }
}

test "a notice about a source has the line that sources prints" {
  expect file_content(about_crest(:gone, []))
    == `{"number":2,"event":"gone","source":{"id":"s1","rule":"image-alt","name":"img crest.png",`
      + `"messages":[],"visits":0,"pieces":[],"pages":[]}}`
}

test "the console names a source and its rule" {
  expect summary(about_crest(:opened, ["/a", "/b"]))
    == "2 opened: img crest.png: image-alt on 2 pages"
  expect summary(about_crest(:gone, [])) == "2 gone: img crest.png: image-alt"
}
