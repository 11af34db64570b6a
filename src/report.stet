// Words the findings for a person to read.
import printf
import unicode
import ./buffer { Buffer, Visit }
import ./command { Exit, Failure }
import ./findings { Finding, Overdue }
import ./groups
import ./habits { Habits }
import ./ledger { Ledger }
import ./order { Order }
import ./sample { BufferId, Grip, ProcessId }
import ./span { Bounds }
import ./stopping { Forecast }
import ./warnings { Concern, Warning }

// Unless the reader asks for everything, a list stops after this many items.
const brief_size = 5

// Buffers that one process holds.
data Holding { process: ProcessId, buffers: List<read Buffer> }

// How a command's run ended, and the part of it that the ledger covers.
pub data Run { exit: Exit, judged: Bounds }

pub data Report { ledger: read Ledger, shows_all: Bool = false, run: Run? = none }

pub fn Report.text(self, found: [Finding]) -> Text {
  // Each finding gets one paragraph, between the total and the overdue buffers.
  claim result
    == @total_text()
      + found.flat_map(finding => @population_text(finding).bytes)
      + @overdue_section(found)

  var text = @total_text()
  for finding in found { text.add(@population_text(finding)) }

  text + @overdue_section(found)
}

fn Report.total_text(self) -> Text {
  // The total has the live buffers alone, and is marked if any of their sizes is an estimate.
  claim result.ends_with(
    "Alive at the end: "
      + buffer_count(@ledger.live.size)
      + ", "
      + size_text(@ledger.total_bytes(), every _, it in @ledger.live { it.extent.is_exact })
      + ".\n"
  )

  is_exact = @ledger.live.all((_, buffer) => buffer.extent.is_exact)
  total = size_text(@ledger.total_bytes(), is_exact)
  (@run.map(run => run_line(run)) else "")
    + "Watched for {seconds(@ledger.now)}, in {@ledger.sample_times.size.with_noun("sample", "samples")}.\n"
    + "Alive at the end: {buffer_count(@ledger.live.size)}, {total}.\n"
}

fn run_line(run: Run) -> Text {
  "The command ran for {seconds(run.exit.length.ms())}, "
    + "and is judged from {seconds(run.judged.begin)} to {seconds(run.judged.end)}.\n"
}

fn heading(finding: Finding) -> Text {
  claim result.ends_with("\": GROWING LEAK\n") == (finding.verdict is :growing)
  claim result.ends_with("\": fixed pool\n")
    == (finding.verdict is :fixed and finding.overdue.is_empty())
  claim result.ends_with(verdict_text(finding) + "\n")

  "\n\"{finding.population.label()}\": {verdict_text(finding)}\n"
}

fn Report.population_text(self, finding: Finding) -> Text {
  claim result.starts_with(heading(finding) + "  alive    " + amount(finding.population.alive()))

  alive = finding.population.alive()
  var held = Map<ProcessId, List<read Buffer>>()
  for buffer in alive {
    for process, _ in buffer.holds { held.get_or_insert(process, []).push(buffer) }
  }

  seen = finding.population.buffers.size
  at_first = finding.population.buffers.count(buffer => buffer.first_seen == 0)
  var text = heading(finding)
  text.add("  alive    {amount(alive)} ")
  text.add("({at_first.with_commas()} at first, {(seen - at_first).with_commas()} new, ")
  text.add("{(seen - alive.size).with_commas()} released)\n")
  text.add("  route    {route_text(finding.habits)}\n")
  if finding.habits.is_guess {
    text.add(
      "  note     too quick to follow; order and times are guesses (try a shorter --every)\n"
    )
  }

  holdings = largest_first(held)
  for holding in holdings[..@shown(holdings.size)] {
    text.add("  held by  {@process_text(holding.process)}: {grip_counts(holding)}\n")
  }

  text + @omission(holdings.size)
}

fn verdict_text(finding: Finding) -> Str {
  claim (result == "steady turnover")
    == (finding.verdict is :turnover and finding.overdue.is_empty())

  match finding.verdict {
    :growing => "GROWING LEAK"
    :undecided => "new buffers, but no steady growth (watch for longer)"
    :fixed => if finding.overdue.is_empty() { "fixed pool" } else { "not growing" }
    :turnover if finding.overdue.is_empty() => "steady turnover"
    :turnover => "turnover, but some buffers are left behind"
    :released => "all released"
  }
}

fn route_text(habits: Habits) -> Text {
  if habits.route.is_empty() { return "no buffer was seen to move" }
  stops = habits.route.map(stage => {
    if habits.usual_holds.get(stage) is some(ms) { "{stage} ({ms} ms)" } else { "{stage} (keeps)" }
  })

  "{stops.join(" -> ")}, on {habits.trips_on_route.with_commas()} of {habits.trip_count.with_noun("trip", "trips")}"
}

fn Report.overdue_section(self, found: [Finding]) -> Text {
  claim (result == "\nNo buffer is overdue.\n") == found.all(finding => finding.overdue.is_empty())

  overdue = found.flat_map(finding => finding.overdue)
  if overdue.is_empty() { return "\nNo buffer is overdue.\n" }

  var orders = Map<BufferId, read Order>()
  for finding in found {
    for late in finding.overdue { orders[late.buffer.id] = finding.habits.order }
  }

  @stages_text(@by_stage(overdue), orders, Forecast(@ledger))
}

// Returns each stage's overdue buffers, by their size and then by the stage's lowest pid.
fn Report.by_stage(self, overdue: [Overdue]) -> List<(Text, List<Overdue>)> {
  // Each overdue buffer is listed once, in the one group that its last holder's stage has.
  claim is_permutation(groups.joined(result), overdue)
  claim result.all_distinct(group => group.0)
  claim every group in result {
    every late in group.1 { @ledger.stage_name(late.last_holder) == group.0 }
  }

  stages = groups.of(overdue, late => copy @ledger.stage_of(late.last_holder))
  spec unsorted = stages
  sorted = stages.sorted_by(((_, own)) => {
    lowest_pid = own.map(late => late.last_holder.pid).min() else panic("a group isn't empty")
    (-bytes_of(buffers_of(own)), lowest_pid)
  })

  proof groups.order_is_ignored(sorted, unsorted)
  sorted
}

fn buffers_of(overdue: [Overdue]) -> List<read Buffer> {
  claim identical(result, overdue.map(late => late.buffer))

  overdue.map(late => late.buffer)
}

fn Report.stages_text(
  self,
  stages: [(Text, List<Overdue>)],
  orders: Map<BufferId, read Order>,
  forecast: Forecast,
) -> Text {
  claim result == stages.flat_map(it => @stage_text(it.0, it.1, orders, forecast).bytes)
  claim stages.is_empty() or result.starts_with("\nOverdue at ")

  var text = ""
  for (stage, overdue) in stages { text.add(@stage_text(stage, overdue, orders, forecast)) }

  text
}

fn Report.stage_text(
  self,
  stage: Str,
  overdue: [Overdue],
  orders: Map<BufferId, read Order>,
  forecast: Forecast,
) -> Text {
  claim result.starts_with("\nOverdue at ")

  // A stage of several processes gets a total of all its overdue buffers, shown or not.
  claim by_last_holder(overdue).size == 1
    or result.starts_with(stage_heading(stage, by_last_holder(overdue).size, buffers_of(overdue)))

  holdings = largest_first(by_last_holder(overdue))
  sections = @groups_text(holdings[..@shown(holdings.size)], orders, forecast)
  if holdings.size == 1 { return sections }

  // The blank line tells this from the line that may end the last section's own list.
  omission = @omission(holdings.size)
  stage_heading(stage, holdings.size, buffers_of(overdue))
    + "  Stopping them would free {amount(forecast.freed_by(holdings.map(it => it.process)))}\n"
    + sections
    + if omission.is_empty() { "" } else { "\n{omission}" }
}

fn stage_heading(stage: Str, process_count: Int, buffers: [read Buffer]) -> Text {
  claim result.starts_with("\nOverdue at ") and result.ends_with(amount(buffers) + "\n")

  "\nOverdue at {stage}, in {process_count.with_commas()} processes: {amount(buffers)}\n"
}

fn Report.groups_text(
  self,
  holdings: [Holding],
  orders: Map<BufferId, read Order>,
  forecast: Forecast,
) -> Text {
  claim result == holdings.flat_map(holding => @overdue_text(holding, orders, forecast).bytes)
  claim holdings.is_empty() or result.starts_with("\nOverdue at ")

  var text = ""
  for holding in holdings { text.add(@overdue_text(holding, orders, forecast)) }

  text
}

fn by_last_holder(overdue: [Overdue]) -> Map<ProcessId, List<read Buffer>> {
  // Each overdue buffer is in its last holder's group, and in no other.
  claim every late in overdue { result.has(late.last_holder) }
  claim every process, buffers in result {
    identical(buffers, overdue.filter(it => it.last_holder == process).map(it => it.buffer))
  }

  var held = Map<ProcessId, List<read Buffer>>()
  for late in overdue { held.get_or_insert(late.last_holder, []).push(late.buffer) }
  held
}

// `orders` has the order of the stages in each buffer's population.
fn Report.overdue_text(
  self,
  holding: Holding,
  orders: Map<BufferId, read Order>,
  forecast: Forecast,
) -> Text {
  claim result.starts_with("\nOverdue at " + @process_text(holding.process))
  claim result.starts_with(
    "\nOverdue at "
      + @process_text(holding.process)
      + ": "
      + amount(holding.buffers)
      + "\n"
      + "  Kept alive: "
      + grip_counts(holding)
      + "\n"
      + "  Stopping it would free "
      + amount(forecast.freed_by([holding.process]))
      + "\n"
  )

  var text = "\nOverdue at {@process_text(holding.process)}: {amount(holding.buffers)}\n"
  text.add("  Kept alive: {grip_counts(holding)}\n")
  text.add("  Stopping it would free {amount(forecast.freed_by([holding.process]))}\n")

  var rows: List<List<Text>> = [["buffer", "name", "size", "idle", "kept by", "holders"]]
  oldest_first = holding.buffers.sorted_by(buffer => buffer.last_moved)
  for buffer in oldest_first[..@shown(oldest_first.size)] {
    rows.push([
      id_text(buffer.id),
      buffer.name,
      size_text(buffer.extent.bytes, buffer.extent.is_exact),
      seconds(@ledger.now - buffer.last_moved),
      @keepers_text(buffer, holding.process),
      @succession_text(orders[buffer.id].succession(buffer, @ledger)),
    ])
  }

  for line in unicode.format_table(rows, [:left, :left, :right, :right]).lines() {
    text.add("  {line}\n")
  }

  text + @omission(oldest_first.size)
}

// Names the other holders too, since mending the last one wouldn't free the buffer.
fn Report.keepers_text(self, buffer: Buffer, last_holder: ProcessId) -> Text {
  var text = grip_text(buffer.holds[last_holder].grip)
  for process, hold in buffer.holds {
    if process != last_holder {
      text.add("; {grip_text(hold.grip)} in {@process_text(process)}")
    }
  }

  text
}

fn Report.succession_text(self, visits: [Visit]) -> Text {
  latest = visits.last_items(@shown(visits.size))
  stages = latest.map(visit => @ledger.stage_of(visit.process)).join(" -> ")
  if latest.size < visits.size { "... -> {stages}" } else { stages }
}

// `failure` is the command's, if there was one and it failed.
pub fn warning_section(warned: [Warning], failure: Failure?) -> Text {
  // Each warning gets a line, after a blank one, and the command's is the last.
  claim result.is_empty() == (warned.is_empty() and failure is none)
  claim result.is_empty()
    or result == "\n" + warned.flat_map(it => warning_line(it).bytes) + failure_line(failure)

  if warned.is_empty() and failure is none { return "" }
  var text = "\n"
  for warning in warned { text.add(warning_line(warning)) }

  text + failure_line(failure)
}

fn failure_line(failure: Failure?) -> Text {
  claim result.is_empty() == (failure is none)

  failure.map(it => "Warning: {failure_text(it)}\n") else ""
}

pub fn failure_text(failure: Failure) -> Text {
  match failure {
    :exited(code) => "the command exited with {code}"
    :killed(signal) => "the command was killed by signal {signal}"
  }
}

fn warning_line(warning: Warning) -> Text {
  "Warning: {warning.stage} (pid {warning.process.pid}) {concern_text(warning.concern)}\n"
}

fn concern_text(concern: Concern) -> Text {
  match concern {
    :exited(held) => {
      size = size_text(held.sum(it => i128(it.bytes)), held.all(it => it.is_exact))
      "exited holding {buffer_count(held.size)}, {size}, and was still gaining them"
    }
    :unread(count) => {
      "has {count.with_noun("descriptor", "descriptors")} unread in its sockets, which may be buffers"
    }
    :run_out(limit) => "has run out of descriptors (limit {limit})"
    :unreadable => "couldn't be read"
  }
}

// Lists every buffer that was seen, with its succession of holders.
pub fn Report.history(self, found: [Finding]) -> Text {
  var text = ""
  for finding in found {
    for buffer in finding.population.buffers {
      size = size_text(buffer.extent.bytes, buffer.extent.is_exact)
      text.add("\nBuffer {id_text(buffer.id)}, \"{buffer.name}\", {size}\n")
      for visit in finding.habits.order.succession(buffer, @ledger) {
        text.add("  {@process_text(visit.process)} from {visit.from} ms, {ending_text(visit)}\n")
      }
    }
  }

  text
}

fn ending_text(visit: Visit) -> Text {
  match visit.ending {
    :still_held => "still holds it"
    :let_go => "let go by {visit.to} ms"
    :exited => "exited by {visit.to} ms"
  }
}

fn Report.process_text(self, process: ProcessId) -> Text {
  "{@ledger.stage_of(process)} (pid {process.pid})"
}

fn Report.shown(self, size: Int) -> Int {
  if @shows_all { size } else { min(size, brief_size) }
}

fn Report.omission(self, size: Int) -> Text {
  left_out = size - @shown(size)
  if left_out == 0 {
    ""
  } else {
    "  ... and {left_out.with_commas()} more (--all lists them)\n"
  }
}

fn largest_first(held: Map<ProcessId, List<read Buffer>>) -> List<Holding> {
  claim result.size == held.size
  claim every process, buffers in held {
    any it in result { it.process == process and identical(it.buffers, buffers) }
  }

  var holdings = List<Holding>()
  for process, buffers in held { holdings.push(Holding { process, buffers }) }
  holdings.sort_by(holding => (-bytes_of(holding.buffers), holding.process.pid))
  holdings
}

fn grip_kind(grip: Grip) -> Str {
  spec is_open = grip.any(via => via is :descriptor(_))
  spec is_mapped = grip.any(via => via is :mapping(_))
  claim result.starts_with("a descriptor") == is_open
  claim grip.is_empty() or result.ends_with("a mapping") == is_mapped

  if grip.all(via => via is :mapping(_)) { return "a mapping" }
  if grip.all(via => via is :descriptor(_)) { "a descriptor" } else { "a descriptor and a mapping" }
}

fn grip_counts(holding: Holding) -> Text {
  var counts = Map<Text, Int>()
  for buffer in holding.buffers {
    counts.increment(grip_kind(buffer.holds[holding.process].grip))
  }

  counts.map((kind, count) => "{count.with_commas()} by {kind}").join(", ")
}

fn grip_text(grip: Grip) -> Text {
  parts = grip.map(via => match via {
    :descriptor(number) => "descriptor {number}"
    :mapping(address) => "mapping at 0x{address.hex(1)}"
  })

  parts.join(", ")
}

fn bytes_of(buffers: [read Buffer]) -> i128 {
  claim result == buffers.sum(buffer => buffer.extent.bytes)

  var bytes: i128 = 0
  for buffer in buffers { bytes += buffer.extent.bytes }
  bytes
}

fn amount(buffers: [read Buffer]) -> Text {
  size = size_text(bytes_of(buffers), buffers.all(buffer => buffer.extent.is_exact))
  "{buffer_count(buffers.size)}, {size}"
}

fn size_text(bytes: i128, is_exact: Bool) -> Text {
  text = if Int.of(bytes) is some(small) { printf.format_size(small, :binary) } else { "{bytes} B" }
  if is_exact { text } else { "~{text}" }
}

fn buffer_count(count: Int) -> Text { count.with_noun("buffer", "buffers") }
fn id_text(id: BufferId) -> Text { "{id.major}:{id.minor}:{id.inode}" }
fn seconds(ms: Int) -> Text { "{ms / 1000}.{ms % 1000 / 100} s" }
