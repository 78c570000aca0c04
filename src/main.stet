// archives [FILE] [--seed N]
//
// Runs the scenario in the named file, or on standard input, and prints every answer.
must only panic explicitly

import cli
import io
import system
import ./parser
import ./report
import ./scenario { Scenario }
import ./simulation { Outcome }
import ./tally

// Simulates researchers who read and write ownership histories, and record sales, at archives that
// may lie.
data Options {
  file: cli.File?,  // the scenario, which is otherwise read from standard input
  seed: Int = 1,    // decides the delays, and when erratic archives lie
}

Options is cli.Cli { file as "FILE" }

const exit_deceived: u8 = 1
const exit_bad_scenario: u8 = 2
const exit_output_lost: u8 = 3

fn main() -> u8 {
  claim never panics except [tally.add]

  // A scenario that keeps to its stated number of liars never ends with this code.
  claim if result == exit_deceived {
    any parser.parse(_) returned given { not simulation.is_within_limit(given) }
  }

  // With any number of liars, a run in which an artwork is sold twice never ends with 0.
  claim if result == 0 {
    every simulation.run(_, _) returned finished { simulation.has_no_double_sale(finished) }
  }

  options = cli.read<Options>("archives") catch e { return cli.report(e) }
  input = io.reader_or_stdin(options.file?.path()).read_all() catch e {
    return complain(exit_bad_scenario, "{e}")
  }

  text = input.utf8() else return complain(exit_bad_scenario, "the scenario isn't UTF-8")
  parsed = parser.parse(text) catch mistake {
    place: Text = if mistake.line is some(line) { "line {line}: " } else { "" }
    return complain(exit_bad_scenario, place + mistake.message)
  }

  outcomes = simulation.run(parsed, options.seed)
  print_report(parsed, outcomes) catch e {
    return complain(exit_output_lost, "the output is incomplete: {e.text()}")
  }

  if outcomes.any(outcome => outcome.deception is not none) { exit_deceived } else { 0 }
}

fn print_report(parsed: Scenario, outcomes: [Outcome]) {
  proved require every outcome in outcomes { outcome.operation.quorums == parsed.quorums }

  io.with_stdout(print => {
    print(report.describe_setup(parsed))
    for outcome in outcomes {
      print("\n" + report.describe_outcome(parsed.partners, outcome))
    }
  })
}

fn complain(exit_code: u8, message: Str) -> u8 {
  io.report(exit_code, "archives: {system.unquoted_line(message)}")
}
