// The command: reads a tour file, closes its books and prints the report.
import cli
import io
import system
import ./books
import ./reading/names { Roster }
import ./report
import ./settlement { TooLarge }
import ./tour { Problem }
import ./tour_file

// Settles a cycling tour's shared costs, and ends with a short list of repayments.
data Options {
  file: cli.File,  // the tour file
  summary: Bool,   // print only the balances and the repayments
  rider: Text?,    // print only this rider's statement
} where not summary or rider is none, "choose either --summary or --rider"

Options is cli.Cli { file as "TOUR", rider as "--rider NAME" }

data UnknownRider { name: Text }

// Prints the message on standard error, with any control characters escaped, and returns the code.
fn report_error(exit_code: u8, message: Str) -> u8 {
  io.report(exit_code, "kitty: {system.unquoted_line(message)}")
}

// Returns the exit code, which says whether all of the output was written.
fn print_output(output: Str) -> u8 {
  io.with_stdout(add => add(output)) catch e {
    return report_error(3, "the output is incomplete: {e}")
  }

  0
}

fn report_for(text: Str, options: Options) -> Text {
  tour = tour_file.parse(text)
  closed = books.close(tour)
  if options.rider is some(name) {
    rider = Roster(tour.riders).find_rider(name) else fail UnknownRider { name }
    return report.personal(tour, closed, rider)
  }

  if options.summary { report.summary(tour, closed) } else { report.full(tour, closed) }
}

fn main() -> u8 {
  options = cli.read<Options>("kitty", prints_help: false) catch e {
    if e.reason != :help { return cli.report(e) }
    return print_output(e.help.map(line => "{line}\n").join(""))
  }

  text = io.read_text(options.file.path()) catch e { return report_error(2, "{e}") }
  output = report_for(text, options) catch e {
    return match e {
      Problem(problem) => report_error(1, "line {problem.line}: {problem.message}")
      TooLarge(_) => report_error(1, "a balance is too large to settle")
      UnknownRider(rider) => report_error(2, "no rider is named {rider.name}")
    }
  }

  print_output(output)
}
