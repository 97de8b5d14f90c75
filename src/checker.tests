fn outcome_of(output: Str) -> Outcome { match_up(["a", "b"], read_answers(output)) }

const clean_a = `{"id":"a","faults":[]}` + "\n"
const faulty_b = `{"id":"b","faults":[{"rule":"contrast","impact":"high"}]}` + "\r\n"

test "answers may come in any order, with fields of the checker's own" {
  expect outcome_of(faulty_b + clean_a) == :answered([
    Answer { id: "b", faults: [Fault { rule: "contrast" }] },
    Answer { id: "a", faults: [] },
  ])
}

test "a run counts for nothing unless it answers once for each piece" {
  output = each(
    "",
    clean_a,
    clean_a + clean_a,
    clean_a + faulty_b + faulty_b,
    clean_a + faulty_b.replace(`"b"`, `"c"`),
  )
  expect outcome_of(output) is :failed(_)
}

test "an answer with no list of faults isn't a pass" {
  expect read_answers(
    each(`{"id":"a"}`, `{"id":"a","faults":null}`, `{"id":"a","faults":[`, "ok")
  ) fails json.Error { .. }
}

test "a fault's message may be null" {
  expect read_answers(`{"id":"a","faults":[{"rule":"contrast","message":null}]}`)
    == [Answer { id: "a", faults: [Fault { rule: "contrast" }] }]
}

// The ways that a checker may write an optional field.
type Written = left_out | null | empty | filled

fn Written.member(self, name: Str) -> Text {
  match self {
    :left_out => ""
    :null => ",\"{name}\":null"
    :empty => ",\"{name}\":\"\""
    :filled => ",\"{name}\":\"the {name}\""
  }
}

fn Written.meaning(self, name: Str) -> Text {
  if self is :filled { "the {name}" } else { "" }
}

test "a fault is kept however its optional fields are written, but it needs a rule" {
  (message, at, own) = (each(Written.all), each(Written.all), each(Written.all))
  rest = message.member("message") + at.member("at") + own.member("impact") + "}]}"
  expect read_answers(`{"id":"a","faults":[{"rule":"contrast"` + rest).map(answer => answer.faults)
    == [[Fault { rule: "contrast", message: message.meaning("message"), at: at.meaning("at") }]]
  expect read_answers(`{"id":"a","faults":[{"rule":null` + rest) fails json.Error { .. }
}
