import exec { FakeExec, FakeStreams, Orphan, Script, Scripts }
import sim
import sockets { FakeSignals, Signals }

with Exec, Scripts = FakeExec.new(), Net = FakeStreams.new(), Signals = FakeSignals.new()

fn run_to_exit(script: Script) -> Exit {
  sim.set_max_delay(0ms)
  Exec.register("camera", script)
  sockets.receive_signals(awaited_signals, signals => {
    running = start("camera", ["--all", "a b", "", "--"])
    loop {
      if running.wait(100ms, signals) is some(exit) { return exit }
    }
  })
}

test "the command gets its words, and its exit code is kept" {
  (code, failure) = each((0, none), (7, some(Failure.exited(7))))
  expect run_to_exit(Script { steps: [:sleep(3s)], code }) == Exit { length: 3s, failure }
  expect Exec.calls == [["camera", "--all", "a b", "", "--"]]
}

test "SIGTERM is passed on, and Ctrl-C isn't" {
  Signals.after(1s, :int)
  Signals.after(2050ms, :term)
  expect run_to_exit(Script { steps: [:sleep(1m)] })
    == Exit { length: 2050ms, failure: :killed(15) }
  expect Exec.signals == [:term]
}

test "a command that outlasts a SIGTERM is waited for, and gets the next one too" {
  for time in [1s, 2s] { Signals.after(time, :term) }
  expect run_to_exit(Script { steps: [:sleep(5s)], ignores_signals: true })
    == Exit { length: 5s, failure: none }
  expect Exec.signals == [:term, :term]
}

test "orphans are reaped, or left running, and their exits aren't the command's" {
  Exec.orphans = [Orphan { pid: 70, code: 1 }, Orphan { pid: 71, is_running: true }]
  expect run_to_exit(Script { steps: [:sleep(1s)] }).failure is none
  expect Exec.adopts_orphans and Exec.signals.is_empty()
  expect Exec.orphans.map(it => it.pid) == [71]
}

test "a command that can't start has a reason" {
  expect start("missing", []) fails CouldNotRun {
    name: "missing",
    reason: "no such file or folder",
  }

  expect run_to_exit(Script { runnable: false }) fails CouldNotRun { name: "camera", .. }
}
