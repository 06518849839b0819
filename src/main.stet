// settle [FILE] [--json] [--next] [--effort N]
//
// The command that drives the library. It's the only module that reads or writes anything.
import cli
import io
import json
import system
import ./report
import ./rounds
import ./settling
import ./trip { Trip }

// Settles the withdrawals from a group trip, which is read as JSON from FILE or standard input.
data Options {
  file: cli.File?,
  as_json: Bool,  // print the settlement as JSON
  prints_next: Bool,  // print the trip as it stands afterward, in place of the settlement
  effort: Size = settling.default_effort,  // search for about N steps
}

Options is cli.Cli {
  file as "FILE", as_json as "--json", prints_next as "--next", effort as "--effort N"
}

fn read_input(file: cli.File?) -> List<u8> { io.reader_or_stdin(file?.path()).read_all() }

// Prints the message on standard error, with any control characters escaped, and returns the code.
fn report_error(exit_code: u8, message: Str) -> u8 {
  io.report(exit_code, "settle: {system.unquoted_line(message)}")
}

// A settlement says for itself if a cheaper plan may exist, but a trip has no place for that.
data Output { text: Text, needs_warning: Bool = false }

fn output_for(entered: Trip, options: Options) -> Output {
  if options.prints_next {
    round = rounds.carry_out(entered, options.effort)
    return Output {
      text: as_json(round.next_trip),
      needs_warning: not round.settlement.bill_is_lowest,
    }
  }

  settlement = settling.settle(entered, options.effort)
  text = if options.as_json { as_json(settlement) } else { report.as_text(entered, settlement) }
  Output { text }
}

fn as_json<T: json.Json>(value: T) -> Text { json.pretty(json.encode(value)) + "\n" }

fn main() -> u8 {
  options = cli.read<Options>("settle") catch e { return cli.report(e) }
  entered = trip.read_trip(read_input(options.file)) catch e { return report_error(2, "{e}") }
  output = output_for(entered, options) catch e { return report_error(1, "{e}") }
  io.with_stdout(add => add(output.text)) catch e {
    return report_error(3, "the output is incomplete: {e}")
  }

  if output.needs_warning { io.print_error("settle: {report.cheaper_plan_warning}") }
  0
}
