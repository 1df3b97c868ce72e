// The command line: reads the files that it names, and prints the result.
import cli
import io
import json
import system
import ./estimate { Estimate }
import ./job { Job }
import ./report

// Estimates a booklet order.
data Options { command: Command }

type Command =
  | estimate(job: cli.File)  // print the starting quantities and the expected cost

Options is cli.Cli { command as "COMMAND" }

// Each case holds the message for the user.
type Failure = bad_input(Text) | lost_output(Text)

fn read_json<T: json.Json + Owned>(file: cli.File) -> T {
  source = io.read(file.path()) catch e { fail Failure.bad_input("{e}") }
  json.decode_strict<T>(source) catch e { fail Failure.bad_input("{file}: {e}") }
}

fn estimate_of(job: Job) -> Estimate {
  estimate.of(job) catch e {
    shortfall = "needs {e.needed.with_commas()} sheets, but its stock is {e.stock.with_commas()}"
    fail Failure.bad_input("{e.section} {shortfall}")
  }
}

fn print(text: Str) {
  io.write_stdout(text) catch e { fail Failure.lost_output("the output is incomplete: {e}") }
}

fn carry_out(command: Command) -> u8 {
  match command {
    :estimate(job_file) => {
      job = read_json<Job>(job_file)
      print(report.estimate_text(job, estimate_of(job)))
    }
  }

  0
}

fn report_error(exit_code: u8, message: Str) -> u8 {
  io.report(exit_code, "printrun: {system.unquoted_line(message)}")
}

fn main() -> u8 {
  options = cli.read<Options>("printrun") catch e { return cli.report(e) }
  carry_out(options.command) catch failure {
    match failure {
      :bad_input(message) => report_error(2, message)
      :lost_output(message) => report_error(3, message)
    }
  }
}
