// Runs a checker. It reads a line of JSON for each piece, and prints a line for each.
import cli
import exec
import json { Json }
import ./faults { Fault }
import ./pieces { Piece, PieceId }

pub data Answer { id: PieceId, faults: List<Fault> }

// An answer as it's printed. `faults` has no default, so a checker that leaves it out passes
// nothing.
data PrintedAnswer is Json { id: PieceId, faults: List<PrintedFault> }
data PrintedFault is Json { rule: Text, message: Text?, at: Text? }

pub type Outcome =
  | answered(List<Answer>)
  | failed(reason: Text)        // it may do better another time
  | cannot_start(reason: Text)  // only the operator can mend this

pub fn question(piece: Piece) -> Text { "\{\"id\":\"{piece.id}\",\"piece\":{piece.content}}" }

// A checker may start a browser, which has to end with it, or print through a filter, which needs a
// moment to finish.
const time_for_helpers = 1s

// For each of its two streams. A batch that needs more is tried again in smaller ones.
const max_output_bytes = 128 << 20

pub fn run(program: cli.Setting, batch: [Piece], timeout: Duration) -> Outcome {
  options = exec.Start {
    group: :tree(time_for_helpers),
    input_permit: exec.any_input(),
    has_side_effects: false,
  }

  input = batch.map(piece => question(piece) + "\n").join("")
  ended = exec.run(
    "{program.setting()}",
    options,
    timeout,
    max_output_bytes,
    input: input.bytes,
  ) catch e {
    match e.result.status {
      :exited(_) | :killed(_) => e.result  // It left a helper running.
      :not_runnable | :failed(:missing) | :failed(:denied) => return :cannot_start("{e}")
      :timed_out => return :failed("it took too long")
      :too_large => return :failed("it printed too much")
      else => return :failed("{e}")
    }
  }

  if ended.status is not :exited(0) { return :failed(describe_exit(ended)) }

  // If a helper was killed as it printed, an answer is missing or can't be read.
  answers = read_answers(ended.unchecked_output) catch e {
    return :failed("its answer can't be read: {e}")
  }

  match_up(batch.map(piece => piece.id), answers)
}

fn describe_exit(ended: exec.RunResult) -> Text {
  var reason = "it exited with {ended.code()}"
  if ended.error.utf8_lossy().trim().lines().last() is some(line) { reason += ": {line}" }
  reason
}

fn read_answers(output: [u8]) -> List<Answer> {
  var answers = List<Answer>()
  for line in output.split('\n') {
    if line.trim().is_empty() { continue }
    printed = json.decode_strict<PrintedAnswer>(line, ignores_unknown_names: true)
    faults = printed.faults.map(fault => {
      Fault { rule: fault.rule, message: fault.message else "", at: fault.at else "" }
    })

    answers.push(Answer { id: printed.id, faults })
  }

  answers
}

fn match_up(asked: [PieceId], take answers: List<Answer>) -> Outcome {
  // A run only counts if it answers for every piece that it was given, and for no other.
  claim if result is :answered(matched) {
    (every id in asked {
      any answer in matched { answer.id == id }
    }) and every answer in matched { asked.has(answer.id) }
  }

  is_exact = answers.size == asked.size
    and asked.all(id => answers.any(answer => answer.id == id))
    and answers.all(answer => asked.has(answer.id))
  if is_exact { :answered(answers) } else { :failed("it didn't answer once for each piece") }
}
