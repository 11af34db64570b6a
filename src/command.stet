// Runs the user's command as a shell would, and looks after it until it exits.
import exec
import sockets
import system
import unix

pub data CouldNotRun { name: Text, reason: Text }

pub type Failure = exited(code: Int) | killed(signal: Int)

// `length` is how long the command ran.
pub data Exit { length: Duration, failure: Failure? }

// The child is detached, so that it isn't killed if this program is.
pub type Running { child: exec.ChildId, began: MonotonicTime }

pub fn start(name: Str, arguments: [Text]) -> Running {
  // A daemon would otherwise pass to init, and nothing would show whose it was.
  if Exec.adopt_orphans() is :failed(reason) { fail CouldNotRun { name, reason: "{reason}" } }

  setup = exec.Start {
    input: :inherit,
    output: :inherit,
    error: :inherit,
    group: :inherit,
    passes_inherited_fds: true,
    settings: withheld_variables(),
  }

  match exec.start_detached(exec.any_program(name, arguments), setup) {
    :started(child) => Running { child, began: Clock.monotonic() }
    :not_runnable => fail CouldNotRun { name, reason: "it's not a program, and has no #! line" }
    :failed(reason) => fail CouldNotRun { name, reason: "{reason}" }
  }
}

// std passes on the whole environment, except for these.
fn withheld_variables() -> List<exec.EnvVar> {
  Env.names()
    .filter(name => name.starts_with("STET_"))
    .filter_map(name => exec.any_env(system.any_setting(name), try Env.get_any(name)))
}

pub fn Running.elapsed(self) -> Duration { Clock.monotonic() - @began }

// What `wait`'s queue has to catch. Ctrl-C is only dropped, as the terminal sends it to the command
// too, and a child's exit only ends the wait for a signal.
pub const awaited_signals: List<unix.SignalKind> = [:int, :term, :chld]

// Returns none if the command still runs after the pause.
pub fn Running.wait(self, pause: Duration, signals: sockets.SignalQueue) -> Exit? {
  until = @elapsed() + pause
  loop {
    // An orphan that has exited keeps its pid until this, and a script may wait for that to go.
    while Exec.reap() is :exited(_, _) | :killed(_, _) {}
    if Exec.has_ended(@child) { return Exit { length: @elapsed(), failure: @failure() } }

    left = until - @elapsed()
    if left <= 0s { return none }

    // If the command has become another user, and can't be signaled, the watch just goes on.
    if signals.next(wait: left) is some(:term) { _ = Exec.signal(@child, :term, group: false) }
  }
}

fn Running.failure(self) -> Failure? {
  match exec.wait_for_end(@child) {
    :exited(0) => none
    :exited(code) => :exited(code)
    :killed(signal) => :killed(signal)
    :gone | :timed_out => panic("the child has ended, and is only waited for here")
  }
}
