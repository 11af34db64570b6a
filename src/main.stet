// unreleased [OPTIONS] [PID...]
//
// Samples /proc for a while, and then reports on the shared memory buffers that it saw.
import cli
import io
import sockets
import unix { Process }
import ./findings { Finding }
import ./leaks { Leak, is_all_circulating, keeps_gaining }
import ./ledger { Ledger }
import ./links { Inherited }
import ./report { Report }
import ./sampler { NoSuchProcess, Sampler }
import ./warnings { Warning }

type Period = Duration where it >= 1ms, "must be at least 1ms"

// Follows shared memory buffers from process to process, and finds the stage that keeps them.
// Exits with 0 if all is well, 1 for a growing leak, 2 for trouble, and 3 if a look is needed.
data Options {
  pids: List<Int>,  // watch these processes and their descendants, and not the whole machine
  length: Period = 10s,  // how long to watch, unless Ctrl-C comes first
  interval: Period = 20ms,  // the pause between samples
  patience: Period = 1s,  // how long any buffer may lie idle without being overdue
  all: Bool,  // don't shorten the lists
  history: Bool,  // also list every buffer that was seen, with its succession of holders
}

Options is cli.Cli { pids as "PID", length as "--for", interval as "--every" }

table Outcome  | exit_code: u8 {
  clean        | 0
  growing_leak | 1
  trouble      | 2
  needs_a_look | 3
}

// What the last sample had of the watched processes.
type Sight = some_read | all_unreadable | all_exited

data Watch { ledger: Ledger, unreadable_count: Int, sight: Sight }

fn watch(options: Options, signals: sockets.SignalQueue) -> Watch {
  // A program that starts this one may hand it buffers, which it would then keep alive.
  Inherited.close_all() catch _ { fail io.error("/proc/self/fd", :other) }

  var source = Sampler(options.pids, own_pid: Process.pid()), seen = Ledger(), elapsed = 0s
  began = Clock.monotonic()
  loop {
    sample = source.next()
    seen.record(sample, elapsed.ms())

    sight: Sight = if source.has_read_any {
      :some_read
    } else if sample.processes.is_empty() {
      :all_exited
    } else {
      :all_unreadable
    }

    pause = min(options.interval, options.length - elapsed)
    if sight is :all_exited or pause <= 0s or signals.next(wait: pause) is not none {
      return Watch { ledger: seen, unreadable_count: source.unreadable.size, sight }
    }

    elapsed = Clock.monotonic() - began
  }
}

// The exit code for a watch that met no trouble.
spec fn code_for(found: [Finding], warned: [Warning]) -> Int {
  if any it in found { it.trend is :growing } { return 1 }
  if warned.is_empty() and every it in found {
    it.trend is :fixed | :steady | :released and it.overdue.is_empty()
  } {
    0
  } else {
    3
  }
}

fn outcome_of(found: [Finding], warned: [Warning]) -> Outcome {
  claim result.exit_code == code_for(found, warned)

  if found.any(it => it.trend is :growing) { return :growing_leak }
  if not warned.is_empty() { return :needs_a_look }
  if found.any(it => it.trend is :undecided or not it.overdue.is_empty()) {
    :needs_a_look
  } else {
    :clean
  }
}

// Prints the report on a ledger.
fn conclude(seen: Ledger, options: Options) -> Outcome {
  spec patience = options.patience.ms()

  // A steady leak always gives 1, and stable pools never do.
  claim every leak: Leak {
    if succeeds and leak.is_steady(seen, patience) { result.exit_code == 1 }
  }

  claim if succeeds and result.exit_code == 1 { keeps_gaining(seen.seen(), seen.now) }

  // Fixed pools whose buffers keep moving give 0, or 3 with a warning.
  claim if succeeds and is_all_circulating(seen, patience) {
    last warnings.of returned warned and result.exit_code == if warned.is_empty() { 0 } else { 3 }
  }

  // A report with a warning never gives 0.
  claim if succeeds and result.exit_code == 0 {
    every report.warning_section(_) returned section { section.is_empty() }
  }

  // The report and the exit code come from the same findings and warnings.
  claim if succeeds {
    last findings.of returned found
      and last warnings.of returned warned
      and result.exit_code == code_for(found, warned)
  }

  claim before Report.text(_, given) { last findings.of returned found and identical(given, found) }
  claim before report.warning_section(given) {
    last warnings.of returned warned and identical(given, warned)
  }

  claim if succeeds {
    last Report.text returned text
      and last report.warning_section returned section
      and io.printed() is some(out)
      and out.starts_with(text + section)
  }

  found = findings.of(seen, options.patience.ms())
  warned = warnings.of(seen, options.patience.ms(), holders_only: options.pids.is_empty())
  wording = Report { ledger: seen, shows_all: options.all }
  io.write_stdout(wording.text(found) + report.warning_section(warned))
  if options.history { io.write_stdout(wording.history(found)) }
  outcome_of(found, warned)
}

fn run(options: Options) -> Outcome {
  claim if succeeds {
    last conclude returned outcome
      and last sockets.receive_signals<Watch> returned watched
      and result == if watched.sight is :some_read { outcome } else { Outcome.trouble }
  }

  watched = sockets.receive_signals([:int, :term], signals => watch(options, signals))
  outcome = conclude(watched.ledger, options)

  if watched.unreadable_count > 0 {
    hidden = watched.unreadable_count.with_noun("process", "processes")
    io.print_error("unreleased: {hidden} couldn't be read, and may hold other buffers")
  }

  // An exit frees whatever had leaked, so a clean report would mean nothing. Nor would a blind one.
  problem = match watched.sight {
    :some_read => return outcome
    :all_unreadable => "none of the processes could be read, so try again as root"
    :all_exited => "the processes exited first, so end the watch while they still run"
  }

  io.print_error("unreleased: {problem}")
  :trouble
}

fn main() -> u8 {
  claim after cli.read<Options>(_, _, _, _, _) returned _ { run called }
  claim every run(_) returned outcome { result == outcome.exit_code }
  claim if run failed _ { result == 2 }

  options = cli.read<Options>("unreleased") catch e { return cli.report(e) }
  outcome = run(options) catch e {
    match e {
      NoSuchProcess(missing) => io.print_error("unreleased: there's no process {missing.pid}")
      io.Error(cause) => io.print_error("unreleased: {cause.unquoted()}")
    }

    :trouble
  }

  outcome.exit_code
}
