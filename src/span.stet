// Picks out the part of a command's run that's judged. Pools fill before it, and the shutdown frees
// the evidence after it. Its end isn't known until the run is over, so each sample waits here, and
// only goes into the ledger once a later one has shown that it's inside the span.
import ./buffer { Millis }
import ./ledger { Ledger }
import ./sample { BufferId, Changes, Sample }

// These count from the command's start. If the run was short, `end` may come before `begin`.
pub data Bounds { begin: Int, end: Int }

// Why a run can't be judged.
pub type Shortfall = no_buffers | too_short | too_few_samples

// A sample may wait for long, as through a spell with no buffers, so only its changes are kept.
data Waiting { changes: Changes, taken: Millis }

pub type Span {
  warm_up: Millis,
  wind_down: Millis,
  // As they'd be if the run ended now. None until a sample has had a buffer.
  pub readonly bounds: Bounds? = none,
  pub readonly ledger: Ledger = Ledger(),
  now: Millis = 0,
  origin: Millis = 0,                 // When the ledger's first sample was taken.
  waiting: Deque<Waiting> = Deque(),  // These lead from `last_recorded` to `last_queued`.
  last_recorded: Sample = Sample.of(Map(), []),
  last_queued: Sample = Sample.of(Map(), []),
  since_begin: ProofOnly<List<Taken>> = proof_only([]),  // Every sample since the span began.
}
  // The ledger has had just the samples that are inside the span, and has the last one's buffers.
  claim @bounds is not none or @since_begin.is_empty()
  claim 0 <= @ledger.sample_times.size <= @since_begin.size
  claim if @bounds is some(bounds) {
    every at, it in @since_begin {
      bounds.begin <= it.time and (it.time <= bounds.end) == (at < @ledger.sample_times.size)
    }
  }

  claim is_up_to_date(@ledger, @since_begin, @origin)

  // The others are waiting, in order.
  claim are_in_order(@since_begin) and every it in @since_begin { it.time <= @now }
  claim if @bounds is some(bounds) { bounds.end <= @now - @wind_down }
  claim are_waiting(@waiting, @since_begin, @ledger.sample_times.size)
  claim is_at(@last_recorded, @since_begin, @ledger.sample_times.size)
  claim is_at(@last_queued, @since_begin, @since_begin.size)

pub fn Span.new(warm_up: Millis, wind_down: Millis) -> Span { Span { warm_up, wind_down } }

// Takes each sample of the run in turn.
pub fn Span.record(edit self, take sample: Sample, now: Millis) {
  require now >= @now
  claim @now == now

  // It begins a warm-up after the first buffer, and ends a wind-down before the last sign of one.
  claim @bounds?.begin
    == ((old @bounds)?.begin
      else if (old sample).buffers.is_empty() { none } else { now + @warm_up })
  claim if @bounds is some(bounds) {
    bounds.end == if may_have_a_buffer(old sample) { now - @wind_down } else { (old @bounds)?.end }
  }

  // No sample since then is left out.
  claim if @bounds is some(bounds) and now >= bounds.begin {
    identical(@since_begin, old @since_begin + [Taken { sample: old sample, time: now }])
  } else {
    identical(@since_begin, old @since_begin)
  }

  @now = now
  if @bounds is none and sample.buffers.is_empty() { return }

  var bounds = @bounds else Bounds { begin: now + @warm_up, end: now - @wind_down }
  if may_have_a_buffer(sample) { bounds.end = now - @wind_down }
  @bounds = bounds
  if now >= bounds.begin {
    @waiting.push_back(Waiting { changes: sample.changes_since(@last_queued), taken: now })
    @since_begin = proof_only(@since_begin + [Taken { sample, time: now }])
    @last_queued = sample
  }

  while @waiting.first() is some(first) and first.taken <= bounds.end {
    invariant are_waiting(@waiting, @since_begin, @ledger.sample_times.size)
    invariant is_at(@last_recorded, @since_begin, @ledger.sample_times.size)
    invariant every at in 0..@ledger.sample_times.size { @since_begin[at].time <= bounds.end }
    invariant is_up_to_date(@ledger, @since_begin, @origin)

    next = @waiting.remove(0)
    if @ledger.sample_times.size == 0 { @origin = next.taken }
    @last_recorded.apply(next.changes)
    @ledger.record(@last_recorded, next.taken - @origin)
  }
}

fn may_have_a_buffer(sample: Sample) -> Bool {
  not sample.buffers.is_empty()
    or sample.processes.any(
      (_, info) => info.descriptors is some(descriptors)
        and descriptors.unread.any((_, count) => count > 0)
    )
}

// Returns the bounds, if there's enough between them to judge.
pub fn Span.bounds_to_judge(self, patience: Millis) -> Bounds {
  claim succeeds
    == (@bounds is some(bounds)
      and bounds.end - bounds.begin > 2 * patience
      and @ledger.sample_times.size >= 2)
  claim if succeeds { result == @bounds }

  bounds = @bounds else fail Shortfall.no_buffers
  if bounds.end - bounds.begin <= 2 * patience { fail Shortfall.too_short }

  // In a single sample, any leak would pass for a fixed pool.
  if @ledger.sample_times.size < 2 { fail Shortfall.too_few_samples }
  bounds
}

spec data Taken { sample: Sample, time: Int }

// Whether the ledger has the time and the buffers of the last sample that it was given.
spec fn is_up_to_date(ledger: Ledger, taken: [Taken], origin: Int) -> Bool {
  last = taken.get(ledger.sample_times.size - 1) else return ledger.sample_times.size == 0
  origin == taken[0].time
    and ledger.now == last.time - origin
    and every id: BufferId { ledger.live.has(id) == last.sample.buffers.has(id) }
}

spec fn are_in_order(taken: [Taken]) -> Bool {
  every late in 0..taken.size {
    every early in 0..late { taken[early].time <= taken[late].time }
  }
}

// Whether the last of the first `count` samples has the buffer.
spec fn has_after(count: Int, taken: [Taken], id: BufferId) -> Bool {
  0 < count <= taken.size and taken[count - 1].sample.buffers.has(id)
}

spec fn is_at(sample: Sample, taken: [Taken], count: Int) -> Bool {
  every id: BufferId { sample.buffers.has(id) == has_after(count, taken, id) }
}

spec fn are_waiting(waiting: Deque<Waiting>, taken: [Taken], done: Int) -> Bool {
  done >= 0 and done + waiting.size == taken.size and every at in 0..waiting.size {
    waiting[at].taken == taken[done + at].time and every id: BufferId {
      taken[done + at].sample.buffers.has(id)
        == waiting[at].changes.leave(id, has_after(done + at, taken, id))
    }
  }
}
