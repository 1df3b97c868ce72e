// The command line: reads the files that it names, and prints the result.
import cli
import io
import json
import sockets
import system
import ./estimate { Estimate }
import ./job { Job, Quantity }
import ./machines { Machines }
import ./report
import ./stand_ins { Shop, StandIns }
import ./warnings
import ./worker { Event, Progress }

// Estimates a booklet order, or runs it through stand-in presses, folders and a binder.
data Options { command: Command }

type Command =
  | estimate(job: cli.File)  // print the starting quantities and the expected cost
  | run(job: cli.File, shop: cli.File, RunOptions)  // run the job, and compare it with the estimate

data RunOptions {
  seed: Int = 1,           // picks how the waste falls
  speed: Quantity = 3600,  // run N times as fast as real machines
  quiet: Bool,             // don't report setups, scrapped batches and top-ups as they happen
}

Options is cli.Cli { command as "COMMAND" }
RunOptions is cli.Cli { quiet as "-q --quiet" }

// Each case holds the message for the user.
type Failure = bad_input(Text) | lost_output(Text)

fn read_json<T: json.Json + Owned>(file: cli.File) -> T {
  source = io.read(file.path()) catch e { fail Failure.bad_input("{e}") }
  json.decode_strict<T>(source) catch e { fail Failure.bad_input("{file}: {e}") }
}

fn estimate_of(job: Job) -> Estimate {
  estimate.of(job) catch e {
    shortfall = "needs {e.needed.with_commas()} sheets, but its stock is {e.stock.with_commas()}"
    fail Failure.bad_input("{e.section} {shortfall}")
  }
}

fn print(text: Str) {
  io.write_stdout(text) catch e { fail Failure.lost_output("the output is incomplete: {e}") }
}

// These go to standard error even with `--quiet`.
fn warn(messages: [Text]) {
  for message in messages {
    Log.line("printrun: warning: {system.unquoted_line(message)}")
  }
}

// If standard error is full, Log.line waits up to 5 s after a signal, so this has to be longer.
const time_to_stop = 10s

// Reports progress on standard error, to keep it apart from the result.
type Narrator { job: Job, is_quiet: Bool }

Narrator is Progress {
  fn note(self, event: Event) {
    if @is_quiet { return }
    for line in report.event_lines(@job, event) { Log.line(system.unquoted_line(line)) }
  }
}

fn print_estimate(job_file: cli.File) -> u8 {
  job = read_json<Job>(job_file)
  estimated = estimate_of(job)
  warn(warnings.about_scrap(job))
  print(report.estimate_text(job, estimated))
  0
}

// Returns 1 if the order wasn't filled.
fn run_job(job_file: cli.File, shop_file: cli.File, options: RunOptions) -> u8 {
  job = read_json<Job>(job_file)
  estimated = estimate_of(job)
  shop = read_json<Shop>(shop_file)
  machines = StandIns.new(job, shop, options.seed, options.speed) catch e {
    fail Failure.bad_input("{shop_file}: a jam is in {e.name}, but the job has no such section")
  }

  with Machines = machines, Progress = Narrator { job, is_quiet: options.quiet } {
    (outcome, received) = sockets.until_signal([:int, :term, :hup], time_to_stop, () => {
      // A warning waits if standard error is full. In here, a signal that comes meanwhile stops the
      // run and leads to a report, where outside it would end the program without one.
      warn(warnings.about_scrap(job))
      worker.run(job, estimated)
    })

    print(report.outcome_text(job, estimated, outcome))

    match received {
      // Shells expect a program to end by the signal that it received.
      some(signal) => Signals.exit_with_signal(signal)
      none => warn(warnings.about_jams(job, shop, outcome))
    }

    if outcome.ending is :filled { 0 } else { 1 }
  }
}

fn carry_out(command: Command) -> u8 {
  match command {
    :estimate(job_file) => print_estimate(job_file)
    :run(job_file, shop_file, options) => run_job(job_file, shop_file, options)
  }
}

fn report_error(exit_code: u8, message: Str) -> u8 {
  io.report(exit_code, "printrun: {system.unquoted_line(message)}")
}

fn main() -> u8 {
  options = cli.read<Options>("printrun") catch e { return cli.report(e) }
  carry_out(options.command) catch failure {
    match failure {
      :bad_input(message) => report_error(2, message)
      :lost_output(message) => report_error(3, message)
    }
  }
}
