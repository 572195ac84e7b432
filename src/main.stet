// restate [--json] [FILE]
//
// Reads an audit as JSON, and prints its restatement.
import cli
import io
import json
import system
import ./audit { Audit }
import ./report

// Restates a supermarket's share of shopping center upkeep after an audit.
data Options {
  file: cli.File?,  // the audit, as JSON (default: standard input)
  json: Bool,       // print JSON in place of tables
}

Options is cli.Cli { file as "FILE" }

fn read_input(file: cli.File?) -> List<u8> {
  reader = io.reader_or_stdin(file?.path())
  reader.read_all()
}

fn report_error(exit_code: u8, message: Str) -> u8 {
  io.report(exit_code, "restate: {system.unquoted_line(message)}")
}

fn main() -> u8 {
  options = cli.read<Options>("restate") catch e { return cli.report(e) }
  input = read_input(options.file) catch e { return report_error(2, "{e}") }

  // Strictly, since a misspelled lease term that was skipped would change the refund unnoticed.
  given = json.decode_strict<Audit>(input) catch e { return report_error(1, "{e}") }
  restatement = audit.restate(given) catch problem { return report_error(1, "{problem}") }

  output = if options.json {
    json.pretty(json.encode(restatement)) + "\n"
  } else {
    report.text(restatement)
  }

  io.with_stdout(add => add(output)) catch e {
    return report_error(3, "the output is incomplete: {e}")
  }

  0
}
