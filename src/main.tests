// These run the real main on a simulated machine, whose processes hold buffers only by mappings.
import exec { Script }
import sim
import tasks
import unix
import server/scenarios { CommandResult, main_host, run_command, start_command, write_file }
import ./rig/fake_proc { limits_text }
import ./links { FileStatus, LinkError, Links }

const pid = 5_000_000

// The real descriptors are the test runner's. The scripts in test/ try closing them.
data NothingInherited {}

NothingInherited is Inherited {
  fn close_all(self) {}
  fn close_input(self) {}
}

// The descriptors 20 and 21 are one socket, 22 and 23 are another, and so on.
data OnlySockets {}

OnlySockets is Links {
  fn descriptor_target(self, _pid: Int, descriptor: Int) -> List<u8> {
    concat([if descriptor < 20 { "/dev/null" } else { "socket:[{descriptor / 2}]" }])
  }

  fn descriptor_status(self, _pid: Int, _descriptor: Int) -> FileStatus { fail LinkError.gone }
  fn mapping_status(self, _pid: Int, _start: u64, _end: u64) -> FileStatus { fail LinkError.denied }
}

with scenarios, Inherited = NothingInherited {}, Links = OnlySockets {}

fn status(flags: Int) -> Text { "{pid} (writer) S 1 0 0 0 0 {flags} {"0 ".repeat(12)}50" }

fn with_writer(scene: fn()) {
  scenarios.run(main, autostart: false, () => {
    write_file("/proc/{pid}/stat", status(0))
    write_file("/proc/{pid}/fd/0", "")
    write_file("/proc/{pid}/limits", limits_text(1024))
    map_buffers(2)
    scene()
  })
}

fn map_buffers(count: Int) {
  lines = List.filled_by(count, inode => "1000-2000 rw-s 0 00:01 {inode} /memfd:frame (deleted)\n")
  write_file("/proc/{pid}/maps", lines.join(""))
}

test "a pool is clean" {
  with_writer(() => {
    expect run_command("--for 10s --every 1s") == CommandResult {
      stdout: """
        Watched for 10.0 s, in 11 samples.
        Alive at the end: 2 buffers, ~8.0 KiB.

        "frame": fixed pool
          alive    2 buffers, ~8.0 KiB (2 at first, 0 new, 0 released)
          route    no buffer was seen to move
          held by  writer (pid 5000000): 2 by a mapping

        No buffer is overdue.

        """,
    }
  })
}

test "a signal ends the watch, and a leak exits with 1" {
  with_writer(() => {
    process = start_command("--for 1h --every 100ms {pid}")
    for count in 3..=10 {
      _ = tasks.sleep(500ms)
      map_buffers(count)
    }

    process.signal(each(:int, :term))
    expect process.wait_for_exit(1s) == 1
  })
}

test "--all lists every overdue buffer" {
  with_writer(() => {
    (flag, row_count) = each(("", 5), ("--all", 8))
    (result, _) = tasks.all(
      () => run_command("--for 4200ms --every 100ms {flag}"),
      () => for count in 3..=10 {
        _ = tasks.sleep(490ms)
        map_buffers(count)
      },
    )

    expect result.exit_code == 1
    expect result.stdout.contains("Overdue at writer (pid 5000000): 8 buffers")
    expect result.stdout.count("mapping at") == row_count
  })
}

test "late growth needs a look, and a watch that outlasts its processes is trouble" {
  with_writer(() => {
    process = start_command("--for 1s --every 100ms {pid}")
    _ = tasks.sleep(850ms)
    exits = each(false, true)
    if exits { write_file("/proc/{pid}/stat", status(4)) } else { map_buffers(3) }
    expect process.wait_for_exit(1s) == if exits { 2 } else { 3 }
  })
}

fn deny(path: Str) { main_host().edit_disk(disk => disk.denied.push(path)) }

test "a watch of a process that can't be read is trouble" {
  with_writer(() => {
    deny("/proc/{pid}/maps")
    expect run_command("--for 1s --every 100ms {pid}").exit_code == 2
  })
}

type Fate = stays_readable | never_readable | becomes_unreadable | exits

test "a watch is clean only if some process can still be read at its end" {
  fates = [each(Fate.all), each(Fate.all)]
  with_writer(() => {
    for at, fate in fates {
      write_file("/proc/{pid + at}/stat", status(0))
      write_file("/proc/{pid + at}/fd/0", "")
      write_file("/proc/{pid + at}/limits", limits_text(1024))
      write_file("/proc/{pid + at}/maps", "")
      if fate is :never_readable { deny("/proc/{pid + at}/maps") }
    }

    process = start_command("--for 1s --every 100ms")
    _ = tasks.sleep(450ms)
    for at, fate in fates {
      if fate is :becomes_unreadable { deny("/proc/{pid + at}/maps") }
      if fate is :exits { write_file("/proc/{pid + at}/stat", status(4)) }
    }

    expect process.wait_for_exit(1s) == if fates.has(:stays_readable) { 0 } else { 2 }
  })
}

test "a wrong command line is refused" {
  with_writer(() => {
    expect run_command("77")
      == CommandResult { exit_code: 2, stderr: "unreleased: there's no process 77\n" }
    expect run_command(each("--for 0s", "--every 0s", "--patience -1s", "x")).exit_code == 2
  })
}

// The writer's child.
const encoder = pid + 1

// What one sample finds of the encoder.
data Look {
  is_running: Bool = true,
  is_readable: Bool = true,
  inodes: List<Int> = [],
  limit: Int = 1024,
  unread: List<Int> = [],  // How many descriptors wait in each socket, which it has open twice.
}

fn show(look: Look) {
  main_host().edit_disk(disk => disk.denied.clear())
  flags = if look.is_running { 0 } else { 4 }
  maps = look.inodes.map(it => "1000-2000 rw-s 0 00:01 {100 + it} /memfd:clip (deleted)\n")
  write_file(
    "/proc/{encoder}/stat",
    "{encoder} (encoder) S {pid} 0 0 0 0 {flags} {"0 ".repeat(12)}60",
  )
  write_file("/proc/{encoder}/fd/0", "")
  write_file("/proc/{encoder}/limits", limits_text(look.limit))
  write_file("/proc/{encoder}/maps", maps.join(""))
  for at in 0..2 * look.unread.size {
    write_file("/proc/{encoder}/fd/{20 + at}", "")
    write_file("/proc/{encoder}/fdinfo/{20 + at}", "pos:\t0\nscm_fds: {look.unread[at / 2]}\n")
  }

  if not look.is_readable { deny("/proc/{encoder}/maps") }
}

// Takes a sample of each look, about 10 s apart, with a patience of 22 s.
fn watch_encoder(looks: [Look], arguments: Str) -> CommandResult {
  show(looks[0])
  (result, _) = tasks.all(
    () => run_command("--for {10 * (looks.size - 1)}s --every 10s --patience 22s {arguments}"),
    () => for at, look in looks[1..] {
      _ = tasks.sleep(if at == 0 { 5s } else { 10s })
      show(look)
    },
  )

  result
}

fn warnings_in(result: CommandResult) -> List<Text> {
  result.stdout.lines().filter_map(line => copy try line.strip_prefix("Warning: "))
}

const gone = Look { is_running: false }

fn leaking(count: Int) -> List<Look> {
  List.filled_by(count, age => Look { inodes: List.filled_by(age + 1, it => it) })
}

test "a stage that exits while it's leaking gets a warning, before the history" {
  with_writer(() => {
    result = watch_encoder(leaking(9) + [gone, gone], "--history {pid}")
    expect result.exit_code == 3
    expect result.stdout.contains("""
      No buffer is overdue.

      Warning: encoder (pid 5000001) exited holding 9 buffers, ~36.0 KiB, and was still gaining them

      Buffer
      """)
  })
}

// Checks the warnings about the encoder, and that a report which has one doesn't exit with 0.
fn expect_warnings(looks: [Look], names_pid: Bool, expected: [Text]) {
  result = watch_encoder(looks, if names_pid { "{pid}" } else { "" })
  is_of_interest = names_pid or looks.any(it => it.is_readable and not it.inodes.is_empty())
  due = expected.filter(_ => is_of_interest).map(it => "encoder (pid {encoder}) {it}")
  expect warnings_in(result) == due
  expect result.exit_code
    == if result.stdout.contains("GROWING LEAK") {
      1
    } else if ["Warning", "Overdue at", "watch for longer"].any(it => result.stdout.contains(it)) {
      3
    } else {
      0
    }
}

type Start = Int where 0 <= it <= 2
type Lifetime = Int where 3 <= it <= 11 and it % 2 == 1  // No sample is between two quarters.

// At each sample of its life the encoder has a new buffer, which it keeps unless that's a lapse.
test "an exit gets a warning just if the process kept a buffer from each quarter of its time" (
  start: Start,
  lifetime: Lifetime,
  lapses: [u8; 3],
  names_pid: Bool,
) {
  kept =
    List.filled_by(lifetime + 1, age => age).filter(age => not lapses.any(it => it % 16 == age))
  life = List.filled_by(lifetime + 1, age => Look { inodes: kept.filter(it => it < age) + [age] })

  // What it had in the watch's first sample, it took before the watch.
  taken = life[lifetime].inodes.filter(age => start + age > 0)
  quarters = Set.of(taken.map(age => min(age * 4 / lifetime, 3)))
  count = life[lifetime].inodes.size
  warning = "exited holding {count} buffers, ~{4 * count}.0 KiB, and was still gaining them"
  with_writer(
    () => expect_warnings(
      List.filled(start, gone) + life + [gone],
      names_pid,
      if lifetime * 10 > 2 * 22 and quarters.size == 4 { [warning] } else { [] },
    )
  )
}

test "a stage that can't be read gets a warning, beside a fixed pool" {
  with_writer(() => {
    result = watch_encoder(List.filled(3, Look { is_readable: false }), "{pid}")
    expect warnings_in(result) == ["encoder (pid 5000001) couldn't be read"]
    expect result.exit_code == 3 and result.stdout.contains(`"frame": fixed pool`)
    expect result.stderr == "unreleased: 1 process couldn't be read, and may hold other buffers\n"
  })
}

test "just a process that the last sample couldn't read is said to be unreadable" (
  drawn: [(Bool, Bool); 3],
  exits: Bool,
  names_pid: Bool,
) {
  var looks =
    drawn.map(((is_readable, holds)) => Look { is_readable, inodes: if holds { [1] } else { [] } })
  if exits { looks.push(gone) }

  is_unreadable = not exits and not drawn[2].0
  with_writer(
    () => expect_warnings(looks, names_pid, if is_unreadable { ["couldn't be read"] } else { [] })
  )
}

fn open_in_encoder(descriptors: [Int]) {
  for descriptor in descriptors { write_file("/proc/{encoder}/fd/{descriptor}", "") }
}

test "a stage that has run out of descriptors gets a warning" {
  with_writer(() => {
    open_in_encoder(List.filled_by(12, it => it))
    expect_warnings(List.filled(3, Look { inodes: [1, 2], limit: 12 }), true, [
      "has run out of descriptors (limit 12)",
    ])
  })
}

type Number = Int where 0 <= it <= 5

test "a process has run out just if no number below its limit is free in the last sample" (
  opened: List<Number>,
  limits: [Number; 2],
  holds: Bool,
  names_pid: Bool,
) {
  descriptors = opened.map(it => Int(it)) + [0]
  looks = limits.map(limit => Look { limit, inodes: if holds { [1] } else { [] } })
  has_spare = List.filled_by(limits[1], it => it).any(it => not descriptors.has(it))
  with_writer(() => {
    open_in_encoder(descriptors)
    expect_warnings(
      looks,
      names_pid,
      if has_spare { [] } else { ["has run out of descriptors (limit {limits[1]})"] },
    )
  })
}

test "frames that lie in a stalled stage's socket get a warning" {
  with_writer(() => {
    warning = "has 40 descriptors unread in its sockets, which may be buffers"
    expect_warnings(List.filled(4, Look { unread: [40] }), true, [warning])
  })
}

table Change | step: Int {
  stays      | 0
  rises      | 1
  soars      | 30
  falls      | -1
  empties    | -1000
}

test "just the sockets that have had unread descriptors beyond the patience, with no fall, count" (
  sockets: [[Change; 5]; 2],
  holds_at_last: Bool,
  names_pid: Bool,
) {
  var looks = List<Look>(), unread: List<Int> = [0, 0]
  for at in 0..5 {
    for socket, changes in sockets { unread[socket] = max(unread[socket] + changes[at].step, 0) }
    looks.push(Look { unread, inodes: if holds_at_last and at == 4 { [1] } else { [] } })
  }

  // It takes four samples to span the patience.
  total = [0, 1].sum(socket => {
    counts = looks.last_items(4).map(look => look.unread[socket])
    if counts[0] > 0 and counts.is_sorted() { counts[3] } else { 0 }
  })

  warning =
    "has {total.with_noun("descriptor", "descriptors")} unread in its sockets, which may be buffers"
  with_writer(() => expect_warnings(looks, names_pid, if total > 0 { [warning] } else { [] }))
}

// The command is the writer, with no buffers of its own. The looks at its encoder are sampled at 10
// s, 20 s and so on, with a patience of 12 s, and it exits just before the next sample is due.
fn run_encoder(looks: [Look], options: Str = "", code: Int = 0) -> CommandResult {
  sim.set_max_delay(0ms)
  Exec.register("writer", Script { steps: [:sleep(10s * (looks.size + 1))], code })

  // The writer's parent is pid 1, and mustn't have it as a child until it has started the command.
  Process.pid.answer_next(1)
  write_file("/proc/{pid}/stat", status(0).replace("S 1", "S 2"))
  map_buffers(0)
  (result, _) = tasks.all(
    () => run_command("--every 10s --patience 12s {options} -- writer"),
    () => for at, look in looks {
      _ = tasks.sleep(if at == 0 { 5s } else { 10s })
      write_file("/proc/{pid}/stat", status(0))
      show(look)
    },
  )

  result
}

test "a leak is judged before the shutdown frees it" {
  with_writer(() => {
    shutdown = each(gone, Look {})
    result = run_encoder([Look {}] + leaking(12) + [shutdown, gone])
    expect result.exit_code == 1 and result.stderr == "" and warnings_in(result) == []
    expect result.stdout.starts_with("""
      The command ran for 160.0 s, and is judged from 21.0 s to 129.0 s.
      Watched for 90.0 s, in 10 samples.
      Alive at the end: 11 buffers, ~44.0 KiB.

      "clip": GROWING LEAK
        alive    11 buffers, ~44.0 KiB (2 at first, 9 new, 0 released)
      """)
  })
}

test "a pool that's still filling needs a look, unless the warm-up covers that" {
  with_writer(() => {
    (options, code, verdict) = each(("", 3, "watch for longer"), ("--warm-up 70s", 0, "fixed pool"))
    result = run_encoder(leaking(8) + List.filled(5, leaking(8)[7]), options)
    expect result.exit_code == code and result.stdout.contains(verdict)
  })
}

type Holding = Int where 0 <= it <= 7

// Each bit of `inodes` is a buffer.
data DrawnLook {
  is_running: Bool,
  is_readable: Bool,
  inodes: Holding,
  unread: Number,
  limit: Number,
}

fn DrawnLook.look(self) -> Look {
  Look {
    is_running: @is_running,
    is_readable: @is_readable,
    inodes: [1, 2, 4].filter(bit => (@inodes & bit) != 0),
    limit: @limit,
    unread: [@unread],
  }
}

test "a command's report is that of a watch over just its span" (
  warm_up: DrawnLook,
  drawn: [DrawnLook; 4],
  wind_down: DrawnLook,
  shutdown_is_in_a_socket: Bool,
) {
  with_writer(() => {
    first = Look { inodes: [1, 9], unread: [1] }
    last = if shutdown_is_in_a_socket { Look { unread: [1] } } else { first }
    span = [first] + drawn.map(it => it.look())
    ran = run_encoder(
      [first, warm_up.look()] + span + [wind_down.look(), last, gone],
      "--warm-up 20s --wind-down 20s --history",
    )

    watched = watch_encoder(span, "--patience 12s --history {pid}")
    expect ran.exit_code == watched.exit_code
    expect ran.stdout
      == "The command ran for 110.0 s, and is judged from 30.0 s to 70.0 s.\n" + watched.stdout
  })
}

const holding = Look { inodes: [1] }

test "a run with no buffers, or too short a span, gets no report" {
  too_little = "too little of the run is left to judge, so shorten"
  (looks, options, problem) = each(
    (List.filled(5, Look { unread: [3] }), "", "the command had no buffers"),
    (List.filled(4, holding), "--warm-up 5s", "{too_little} --warm-up, --wind-down or --patience"),
    (List.filled(3, holding), "--patience 1s", "{too_little} --every, --warm-up or --wind-down"),
  )

  with_writer(() => {
    expect run_encoder(looks, options)
      == CommandResult { exit_code: 2, stderr: "unreleased: {problem}\n" }
  })
}

test "a command's failure is the last warning, and changes nothing but an exit code of 0" {
  (looks, usual_code, warned) = each(
    (List.filled(6, holding), 0, false),
    (leaking(12), 1, false),
    (List.filled(6, Look { ..holding, limit: 1 }), 3, true),
  )

  with_writer(() => {
    passed = run_encoder(looks + [gone])
    failed = run_encoder(looks + [gone], code: 7)
    expect passed.exit_code == usual_code
    expect failed == CommandResult {
      exit_code: if usual_code == 0 { 3 } else { usual_code },
      stdout: passed.stdout
        + (if warned { "" } else { "\n" })
        + "Warning: the command exited with 7\n",
    }
  })
}

test "with no report, standard error says if the command failed" {
  with_writer(() => {
    result = run_encoder(List.filled(each(0, 1), holding), code: 1)
    expect result.exit_code == 2 and result.stdout == ""
    expect result.stderr.lines()[1..] == ["unreleased: the command exited with 1"]
  })
}

test "with no margins, all that had a buffer is judged" {
  with_writer(() => {
    result = run_encoder(List.filled(4, holding), "--warm-up 0s --wind-down 0s")
    expect result.exit_code == 0 and result.stdout.contains("judged from 10.0 s to 40.0 s.")
  })
}

test "a process that couldn't be read is counted, even outside the span or with none" {
  with_writer(() => {
    (count, code) = each((0, 2), (1, 2), (6, 0))
    result = run_encoder([Look { is_readable: false }] + List.filled(count, holding))
    expect result.exit_code == code
    expect result.stderr.starts_with("unreleased: 1 process couldn't be read")
  })
}

test "a span that ends with nothing readable is trouble, though it's readable later" {
  with_writer(() => {
    (result, _) = tasks.all(
      () => run_encoder(List.filled(8, holding)),
      () => {
        _ = tasks.sleep(67s)
        for process in [pid, encoder] { deny("/proc/{process}/maps") }
      },
    )

    expect result.exit_code == 2 and result.stdout.contains("fixed pool")
    expect result.stderr.contains("none of the processes could be read")
  })
}

test "a command that isn't there is trouble" {
  with_writer(() => {
    Exec.only_scripts = true
    expect run_command("-- no-such-program") == CommandResult {
      exit_code: 2,
      stderr: "unreleased: couldn't run no-such-program: no such file or folder\n",
    }
  })
}

test "a SIGTERM is passed on to the command, and Ctrl-C is left to it" {
  with_writer(() => {
    Exec.register("camera", Script { steps: [:sleep(1m)] })
    process = start_command("-- camera")
    for signal in [unix.SignalKind.int, :int, :term] {
      expect process.wait_for_exit(1s) is none
      process.signal(signal)
    }

    expect process.wait_for_exit(1s) == 2
    expect process.stderr().ends_with("unreleased: the command was killed by signal 15\n")
  })
}

test "all that follows the first -- is the command" {
  with_writer(() => {
    Exec.register("printf", Script {})
    expect run_command("--all -- printf %s --all 'a b' -- --help").exit_code == 2
    expect Exec.calls == [["printf", "%s", "--all", "a b", "--", "--help"]]
  })
}

test "a wrong command line starts nothing" {
  with_writer(() => {
    result = run_command(
      each(
        "--",
        "{pid} -- touch x",
        "--for 5s -- touch x",
        "--for 10s -- touch x",
        "--warm-up 2s {pid}",
        "--wind-down 1s",
        "--warm-up -1s -- touch x",
        "--wind-down -- touch x",
      )
    )

    expect result.exit_code == 2 and result.stdout == "" and result.stderr.contains("--help")
    expect Exec.calls.is_empty()
  })
}

test "options that don't go together get one line that says why" {
  (arguments, message) = each(
    ("--", "a command is needed after --"),
    ("123 -- true", "a command can't be given with a PID"),
    ("--for 5s -- true", "a command can't be given with --for"),
    ("--wind-down 1s 123", "--warm-up and --wind-down need a command, after --"),
  )

  with_writer(() => {
    expect run_command(arguments)
      == CommandResult { exit_code: 2, stderr: "unreleased: {message} (see --help)\n" }
  })
}

test "the help shows both forms" {
  with_writer(() => {
    result = run_command("--help")
    expect result.exit_code == 0 and result.stdout.starts_with("""
      usage: unreleased [options] [PID...]
      or:    unreleased [options] -- COMMAND [ARG...]
      """)
  })
}
