// Picks out the part of a command's run that's judged. Pools fill before it, and the shutdown frees
// the evidence after it. Its end isn't known until the run is over, so each sample waits here, and
// only goes into the ledger once a later one has shown that it's inside the span.
import ./buffer { Millis }
import ./ledger { Ledger }
import ./sample { Changes, Sample }

// These count from the command's start. If the run was short, `end` may come before `begin`.
pub data Bounds { begin: Int, end: Int }

// Why a run can't be judged.
pub type Shortfall = no_buffers | too_short | too_few_samples

// A sample may wait for long, as through a spell with no buffers, so only its changes are kept.
data Waiting { changes: Changes, taken: Millis }

pub type Span {
  warm_up: Millis,
  wind_down: Millis,
  // As they'd be if the run ended now. None until a sample has had a buffer.
  pub readonly bounds: Bounds? = none,
  pub readonly ledger: Ledger = Ledger(),
  origin: Millis = 0,                 // When the ledger's first sample was taken.
  waiting: Deque<Waiting> = Deque(),  // These lead from `last_recorded` to `last_queued`.
  last_recorded: Sample = Sample.of(Map(), []),
  last_queued: Sample = Sample.of(Map(), []),
}

pub fn Span.new(warm_up: Millis, wind_down: Millis) -> Span { Span { warm_up, wind_down } }

// Takes each sample of the run in turn.
pub fn Span.record(edit self, take sample: Sample, now: Millis) {
  if @bounds is none and sample.buffers.is_empty() { return }

  var bounds = @bounds else Bounds { begin: now + @warm_up, end: now - @wind_down }
  if may_have_a_buffer(sample) { bounds.end = now - @wind_down }
  @bounds = bounds
  if now >= bounds.begin {
    @waiting.push_back(Waiting { changes: sample.changes_since(@last_queued), taken: now })
    @last_queued = sample
  }

  while @waiting.first() is some(first) and first.taken <= bounds.end {
    next = @waiting.remove(0)
    if @ledger.sample_count == 0 { @origin = next.taken }
    @last_recorded.apply(next.changes)
    @ledger.record(@last_recorded, next.taken - @origin)
  }
}

fn may_have_a_buffer(sample: Sample) -> Bool {
  not sample.buffers.is_empty()
    or sample.processes.any(
      (_, info) => info.descriptors is some(descriptors)
        and descriptors.unread.any((_, count) => count > 0)
    )
}

// Returns the bounds, if there's enough between them to judge.
pub fn Span.bounds_to_judge(self, patience: Millis) -> Bounds {
  bounds = @bounds else fail Shortfall.no_buffers
  if bounds.end - bounds.begin <= 2 * patience { fail Shortfall.too_short }

  // In a single sample, any leak would pass for a fixed pool.
  if @ledger.sample_count < 2 { fail Shortfall.too_few_samples }
  bounds
}
