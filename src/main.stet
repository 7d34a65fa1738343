// The command that drives the library. It reads one student's records, and prints the assessment.
import cli
import io
import json { Json }
import system
import ./records { Account, Departure, Enrollment }
import ./report
import ./tuition

// Says whether a student withdrew, and what refund is due.
data Options {
  file: cli.File?,  // the student's records as JSON, or else standard input
  as_json: Bool,    // print JSON, for another program to read
}

Options is cli.Cli { file as "FILE", as_json as "--json" }

data Request is Json { enrollment: Enrollment, departure: Departure, account: Account? }

fn answer(input: [u8], as_json: Bool) -> Text {
  // A misspelled "leaves" would change the refund, so an unknown name is refused.
  request = json.decode_strict<Request>(input)
  assessment = tuition.assess(request.enrollment, request.departure, request.account)
  if as_json { json.pretty(json.encode(assessment)) + "\n" } else { report.text(assessment) }
}

fn read_input(file: cli.File?) -> List<u8> { io.reader_or_stdin(file?.path()).read_all() }

fn complain(exit_code: u8, message: Str) -> u8 {
  io.report(exit_code, "tuition: {system.unquoted_line(message)}")
}

fn main() -> u8 {
  options = cli.read<Options>("tuition") catch e { return cli.report(e) }
  input = read_input(options.file) catch e { return complain(2, "{e}") }
  output = answer(input, options.as_json) catch e { return complain(1, "{e}") }
  io.write_stdout(output) catch e { return complain(3, "the output is incomplete: {e}") }

  0
}
