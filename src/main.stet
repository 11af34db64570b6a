// unreleased [OPTIONS] -- COMMAND [ARG...]
// unreleased [OPTIONS] [PID...]
//
// Samples /proc for a while, and then reports on the shared memory buffers that it saw.
import cli
import io
import sockets
import unix { Process }
import ./command { CouldNotRun, Exit, Failure }
import ./findings { Finding }
import ./leaks { Leak, gains_late, is_all_circulating, may_be_a_leak }
import ./ledger { Ledger }
import ./links { Inherited }
import ./report { Report, Run }
import ./sampler { NoSuchProcess, Sampler }
import ./span { Shortfall, Span }
import ./warnings { Warning }

type Period = Duration where it >= 1ms, "must be at least 1ms"

const default_length = 10s
const default_margin = 1s

// or:    unreleased [options] -- COMMAND [ARG...]
// Follows shared memory buffers from process to process, and finds the stage that keeps them.
// Exits with 0 if all is well, 1 for a growing leak, 2 for trouble, and 3 if a look is needed.
data Options {
  pids: List<Int>,  // watch these processes and their descendants, and not the whole machine
  length: Period?,  // how long to watch, unless Ctrl-C comes first (10s by default)
  warm_up: Duration?,  // how long after a command's first buffer to start judging (1s by default)
  wind_down: Duration?,  // how long before its last buffer goes to stop judging (1s by default)
  interval: Period = 20ms,  // the pause between samples
  patience: Period = 1s,  // how long any buffer may lie idle without being overdue
  all: Bool,  // don't shorten the lists
  history: Bool,  // also list every buffer that was seen, with its succession of holders
}

Options is cli.Cli { pids as "PID", length as "--for", interval as "--every" }

data CommandLine { options: Options, command: List<Text>? }

fn read_command_line() -> CommandLine {
  words = Env.args().map(word => "{word}")
  dashes = words.find("--")
  line = CommandLine {
    options: cli.parse<Options>(
      "unreleased",
      words[..dashes else words.size].map(word => word[..]),
    ),
    command: dashes.map(at => copy words[at + 1..]),
  }

  if line.mistake() is some(message) { fail cli.invalid("unreleased", message) }
  line
}

fn CommandLine.mistake(self) -> LogLine? {
  if @command is some(words) {
    if words.is_empty() { return "a command is needed after --" }
    if not @options.pids.is_empty() { return "a command can't be given with a PID" }
    if @options.length is not none { return "a command can't be given with --for" }
  } else if @options.warm_up is not none or @options.wind_down is not none {
    return "--warm-up and --wind-down need a command, after --"
  }

  none
}

table Outcome  | exit_code: u8 {
  clean        | 0
  growing_leak | 1
  trouble      | 2
  needs_a_look | 3
}

// What the last sample had of the watched processes.
type Sight = some_read | all_unreadable | all_exited

fn sight_of(seen: Ledger) -> Sight {
  if seen.roster.running.is_empty() { return :all_exited }
  has_read_any = seen.roster.running.any((_, member) => member.info.descriptors is not none)
  if has_read_any { :some_read } else { :all_unreadable }
}

// A program that starts this one may hand it buffers, which it would then keep alive.
fn close_inherited() {
  Inherited.close_all() catch _ { fail io.error("/proc/self/fd", :other) }
}

data Watch { ledger: Ledger, unreadable_count: Int, sight: Sight }

fn watch(options: Options, signals: sockets.SignalQueue) -> Watch {
  close_inherited()

  var source = Sampler(options.pids, own_pid: Process.pid()), seen = Ledger(), elapsed = 0s
  began = Clock.monotonic()
  loop {
    seen.record(source.next(), elapsed.ms())

    sight = sight_of(seen)
    pause = min(options.interval, (options.length else default_length) - elapsed)
    if sight is :all_exited or pause <= 0s or signals.next(wait: pause) is not none {
      return Watch { ledger: seen, unreadable_count: source.unreadable.size, sight }
    }

    elapsed = Clock.monotonic() - began
  }
}

data CommandWatch { span: Span, unreadable_count: Int, exit: Exit }

fn watch_command(words: [Text], options: Options, signals: sockets.SignalQueue) -> CommandWatch {
  var source = Sampler.of_new_children(own_pid: Process.pid())
  running = command.start(words[0], words[1..])

  // The command has its own copies now, and even its input may be a buffer.
  close_inherited()
  Inherited.close_input() catch _ { fail io.error("/proc/self/fd/0", :other) }

  var span = Span(
    warm_up: (options.warm_up else default_margin).ms(),
    wind_down: (options.wind_down else default_margin).ms(),
  )

  loop {
    now = running.elapsed().ms()
    span.record(source.next(), now)
    if running.wait(options.interval, signals) is some(exit) {
      return CommandWatch { span, unreadable_count: source.unreadable.size, exit }
    }
  }
}

// The exit code for a watch that met no trouble.
spec fn code_for(found: [Finding], warned: [Warning], failure: Failure?) -> Int {
  if any it in found { it.verdict is :growing } { return 1 }
  if warned.is_empty() and failure is none and every it in found {
    it.verdict is :fixed | :turnover | :released and it.overdue.is_empty()
  } {
    0
  } else {
    3
  }
}

fn outcome_of(found: [Finding], warned: [Warning], failure: Failure?) -> Outcome {
  claim result.exit_code == code_for(found, warned, failure)

  if found.any(it => it.verdict is :growing) { return :growing_leak }
  if not warned.is_empty() or failure is not none { return :needs_a_look }
  if found.any(it => it.verdict is :undecided or not it.overdue.is_empty()) {
    :needs_a_look
  } else {
    :clean
  }
}

// Prints the report on a ledger. `run` is none if there was no command.
fn conclude(seen: Ledger, options: Options, run: Run?) -> Outcome {
  spec patience = options.patience.ms()
  spec failure = run?.exit.failure

  // A steady leak always gives 1, and stable pools never do.
  claim every leak: Leak {
    if succeeds and leak.is_steady(seen, patience) { result.exit_code == 1 }
  }

  claim if succeeds and result.exit_code == 1 { gains_late(seen.seen(), seen.now) }
  claim if succeeds and result.exit_code == 1 {
    last findings.of returned found
      and any it in found { may_be_a_leak(it.population, seen, patience) }
  }

  // Fixed pools whose buffers keep moving give 0, or 3 with a warning.
  claim if succeeds and is_all_circulating(seen, patience) {
    last warnings.of returned warned
      and result.exit_code == if warned.is_empty() and failure is none { 0 } else { 3 }
  }

  // A report with a warning never gives 0.
  claim if succeeds and result.exit_code == 0 {
    every report.warning_section(_, _) returned section { section.is_empty() }
  }

  claim if succeeds and failure is not none { result.exit_code != 0 }

  // The report and the exit code come from the same findings and warnings.
  claim if succeeds {
    last findings.of returned found
      and last warnings.of returned warned
      and result.exit_code == code_for(found, warned, failure)
  }

  claim before Report.text(_, given) { last findings.of returned found and identical(given, found) }
  claim before report.warning_section(given, mentioned) {
    last warnings.of returned warned and identical(given, warned) and mentioned == failure
  }

  claim if succeeds {
    last Report.text returned text
      and last report.warning_section returned section
      and io.printed() is some(out)
      and out.starts_with(text + section)
  }

  is_whole_machine = options.pids.is_empty() and run is none
  found = findings.of(seen, options.patience.ms())
  warned = warnings.of(seen, options.patience.ms(), holders_only: is_whole_machine)
  wording = Report { ledger: seen, shows_all: options.all, run }
  io.write_stdout(wording.text(found) + report.warning_section(warned, run?.exit.failure))
  if options.history { io.write_stdout(wording.history(found)) }
  outcome_of(found, warned, run?.exit.failure)
}

fn judge_processes(options: Options) -> Outcome {
  claim if succeeds {
    last conclude returned outcome
      and last sockets.receive_signals<Watch> returned watched
      and result == if watched.sight is :some_read { outcome } else { Outcome.trouble }
  }

  watched = sockets.receive_signals([:int, :term], signals => watch(options, signals))
  outcome = conclude(watched.ledger, options, run: none)
  mention_unreadable(watched.unreadable_count)
  unless_blind(outcome, watched.sight)
}

fn judge_command(words: [Text], options: Options) -> Outcome {
  // A command that failed, or that couldn't be judged, never gives 0.
  claim if succeeds and result.exit_code == 0 {
    last sockets.receive_signals<CommandWatch> returned watched
      and watched.exit.failure is none
      and watched.span.bounds is some(bounds)
      and bounds.end - bounds.begin > 2 * options.patience.ms()
  }

  // Buffers that were all there when the span began never give 1.
  claim if succeeds and result.exit_code == 1 {
    last sockets.receive_signals<CommandWatch> returned watched
      and any it in watched.span.ledger.seen() { it.first_seen > 0 }
  }

  // Unless the span can't be judged, the report is on its ledger. That gives the exit code, if
  // anything could be read at the span's end.
  claim before conclude(seen, _, _) {
    last sockets.receive_signals<CommandWatch> returned watched
      and identical(seen, watched.span.ledger)
  }

  claim if succeeds {
    (Span.bounds_to_judge failed _ and conclude never called and result.exit_code == 2)
      or (last conclude returned outcome
        and last sight_of returned sight
        and result == if sight is :some_read { outcome } else { Outcome.trouble })
  }

  watched = sockets.receive_signals(
    command.awaited_signals,
    signals => watch_command(words, options, signals),
  )

  judged = watched.span.bounds_to_judge(options.patience.ms()) catch shortfall {
    mention_unreadable(watched.unreadable_count)
    io.print_error("unreleased: {shortfall_text(shortfall)}")
    if watched.exit.failure is some(failure) {
      io.print_error("unreleased: {report.failure_text(failure)}")
    }

    return :trouble
  }

  outcome = conclude(watched.span.ledger, options, Run { exit: watched.exit, judged })
  mention_unreadable(watched.unreadable_count)
  unless_blind(outcome, sight_of(watched.span.ledger))
}

fn shortfall_text(shortfall: Shortfall) -> Text {
  too_little = "too little of the run is left to judge"
  match shortfall {
    :no_buffers => "the command had no buffers"
    :too_short => "{too_little}, so shorten --warm-up, --wind-down or --patience"
    :too_few_samples => "{too_little}, so shorten --every, --warm-up or --wind-down"
  }
}

fn mention_unreadable(count: Int) {
  if count == 0 { return }
  hidden = count.with_noun("process", "processes")
  io.print_error("unreleased: {hidden} couldn't be read, and may hold other buffers")
}

fn unless_blind(outcome: Outcome, sight: Sight) -> Outcome {
  // An exit frees whatever had leaked, so a clean report would mean nothing. Nor would a blind one.
  problem = match sight {
    :some_read => return outcome
    :all_unreadable => "none of the processes could be read, so try again as root"
    :all_exited => "the processes exited first, so end the watch while they still run"
  }

  io.print_error("unreleased: {problem}")
  :trouble
}

fn run(line: CommandLine) -> Outcome {
  claim if succeeds and line.command is none {
    last judge_processes returned outcome and result == outcome
  }

  claim if succeeds and line.command is not none {
    last judge_command returned outcome and result == outcome
  }

  words = line.command else return judge_processes(line.options)
  judge_command(words, line.options)
}

fn main() -> u8 {
  claim after read_command_line() returned _ { run called }
  claim every run(_) returned outcome { result == outcome.exit_code }
  claim if run failed _ { result == 2 }

  line = read_command_line() catch e { return cli.report(e) }
  outcome = run(line) catch e {
    match e {
      CouldNotRun(it) => io.print_error("unreleased: couldn't run {it.name}: {it.reason}")
      NoSuchProcess(missing) => io.print_error("unreleased: there's no process {missing.pid}")
      io.Error(cause) => io.print_error("unreleased: {cause.unquoted()}")
    }

    :trouble
  }

  outcome.exit_code
}
