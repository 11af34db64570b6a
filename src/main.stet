// unreleased [OPTIONS] [PID...]
//
// Samples /proc for a while, and then reports on the shared memory buffers that it saw.
import cli
import io
import sockets
import ./findings { Finding }
import ./ledger { Ledger }
import ./report { Report }
import ./sampler { NoSuchProcess, Sampler }

type Period = Duration where it >= 1ms, "must be at least 1ms"

// Follows shared memory buffers from process to process, and finds the stage that keeps them.
// Exits with 0 if all is well, 1 for a growing leak, 2 for trouble, and 3 if a look is needed.
data Options {
  pids: List<Int>,  // watch these processes and their descendants, and not the whole machine
  length: Period = 10s,  // how long to watch, unless Ctrl-C comes first
  interval: Period = 20ms,  // the pause between samples
  patience: Period = 1s,  // how long any buffer may lie idle without being overdue
  all: Bool,  // don't shorten the lists
  history: Bool,  // also list every buffer that was seen, with its succession of holders
}

Options is cli.Cli { pids as "PID", length as "--for", interval as "--every" }

table Outcome  | exit_code: u8 {
  clean        | 0
  growing_leak | 1
  trouble      | 2
  needs_a_look | 3
}

data Watch { ledger: Ledger, unreadable_count: Int, have_all_exited: Bool }

fn watch(options: Options, signals: sockets.SignalQueue) -> Watch {
  var source = Sampler(options.pids), seen = Ledger(), elapsed = 0s
  began = Clock.monotonic()
  loop {
    sample = source.next()
    seen.record(sample, elapsed.ms())

    have_all_exited = sample.processes.is_empty()
    pause = min(options.interval, options.length - elapsed)
    if have_all_exited or pause <= 0s or signals.next(wait: pause) is not none {
      return Watch { ledger: seen, unreadable_count: source.unreadable.size, have_all_exited }
    }

    elapsed = Clock.monotonic() - began
  }
}

fn outcome_of(found: [Finding]) -> Outcome {
  if found.any(it => it.trend is :growing) { return :growing_leak }
  if found.any(it => it.trend is :undecided or not it.overdue.is_empty()) {
    :needs_a_look
  } else {
    :clean
  }
}

fn run(options: Options) -> Outcome {
  watched = sockets.receive_signals([:int, :term], signals => watch(options, signals))
  found = findings.of(watched.ledger, options.patience.ms())
  wording = Report { ledger: watched.ledger, shows_all: options.all }
  io.write_stdout(wording.text(found))
  if options.history { io.write_stdout(wording.history(found)) }

  if watched.unreadable_count > 0 {
    hidden = watched.unreadable_count.with_noun("process", "processes")
    io.print_error("unreleased: {hidden} couldn't be read, and may hold other buffers")
  }

  // An exit frees whatever had leaked, so a clean report would mean nothing.
  if watched.have_all_exited {
    io.print_error("unreleased: the processes exited first, so end the watch while they still run")
    return :trouble
  }

  outcome_of(found)
}

fn main() -> u8 {
  options = cli.read<Options>("unreleased") catch e { return cli.report(e) }
  outcome = run(options) catch e {
    match e {
      NoSuchProcess(missing) => io.print_error("unreleased: there's no process {missing.pid}")
      io.Error(cause) => io.print_error("unreleased: {cause.unquoted()}")
    }

    :trouble
  }

  outcome.exit_code
}
