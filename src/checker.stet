// Runs a checker. It reads a line of JSON for each piece, and prints a line for each.
import cli
import exec
import json { Json }
import ./editions { Fault }
import ./pieces { Piece, PieceId }

// `faults` has no default, so a checker that leaves it out passes nothing.
pub data Answer is Json { id: PieceId, faults: List<Fault> }

pub type Outcome =
  | answered(List<Answer>)
  | failed(reason: Text)        // it may do better another time
  | cannot_start(reason: Text)  // only the operator can mend this

pub fn question(piece: Piece) -> Text { "\{\"id\":\"{piece.id}\",\"piece\":{piece.content}}" }

pub fn run(program: cli.Setting, batch: [Piece], timeout: Duration) -> Outcome {
  options = exec.Start {
    group: :tree(0s),  // A checker may start a browser, which has to end with it.
    input_permit: exec.any_input(),
    has_side_effects: false,
  }

  input = batch.map(piece => question(piece) + "\n").join("")
  ended = exec.run("{program.setting()}", options, timeout, input: input.bytes) catch e {
    return match e.result.status {
      :not_runnable | :failed(:missing) | :failed(:denied) => :cannot_start("{e}")
      :timed_out => :failed("it took too long")
      else => :failed("{e}")
    }
  }

  output = ended.output_if_ok() else return :failed(describe_exit(ended))
  answers = read_answers(output) catch e { return :failed("its answer can't be read: {e}") }
  accept(batch.map(piece => piece.id), answers)
}

fn describe_exit(ended: exec.RunResult) -> Text {
  var reason = "it exited with {ended.code()}"
  if ended.error.utf8_lossy().trim().lines().last() is some(line) { reason += ": {line}" }
  reason
}

fn read_answers(output: [u8]) -> List<Answer> {
  var answers = List<Answer>()
  for line in output.split('\n') {
    if line.trim().is_empty() { continue }
    answers.push(json.decode_strict<Answer>(line, ignores_unknown_names: true))
  }

  answers
}

fn accept(asked: [PieceId], take answers: List<Answer>) -> Outcome {
  // A run only counts if it answers for every piece that it was given, and for no other.
  claim if result is :answered(accepted) {
    (every id in asked {
      any answer in accepted { answer.id == id }
    }) and every answer in accepted { asked.has(answer.id) }
  }

  is_exact = answers.size == asked.size
    and asked.all(id => answers.any(answer => answer.id == id))
    and answers.all(answer => asked.has(answer.id))
  if is_exact { :answered(answers) } else { :failed("it didn't answer once for each piece") }
}
