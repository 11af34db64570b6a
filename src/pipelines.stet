// Stages that have held the same buffer are in one pipeline, which is known by one of its stages.
import ./buffer { Buffer, Visit }
import ./ledger { Ledger }

// Each stage's leader, unless it's a leader itself.
pub type Pipelines { leaders: Map<Text, Text> = Map() }
  claim every _, leader in @leaders { not @leaders.has(leader) }

pub spec fn share_a_stage(a: Buffer, b: Buffer, ledger: Ledger) -> Bool {
  any first: Visit {
    a.has_visit(first) and any second: Visit {
      b.has_visit(second) and ledger.stage_name(first.process) == ledger.stage_name(second.process)
    }
  }
}

// Whether all the stages that have held the buffer are in one pipeline.
pub spec fn Pipelines.covers(self, buffer: Buffer, ledger: Ledger) -> Bool {
  every first: Visit {
    if buffer.has_visit(first) {
      @is_within(buffer, @leader_of(ledger.stage_name(first.process)), ledger)
    }
  }
}

pub spec fn Pipelines.is_within(self, buffer: Buffer, leader: Str, ledger: Ledger) -> Bool {
  every visit: Visit {
    if buffer.has_visit(visit) { @leader_of(ledger.stage_name(visit.process)) == leader }
  }
}

pub fn Pipelines.of(buffers: [read Buffer], ledger: Ledger) -> Pipelines {
  claim every buffer in buffers { result.covers(buffer, ledger) }

  var pipelines = Pipelines {}
  for at, buffer in buffers {
    visits = buffer.succession()
    for step, visit in visits {
      invariant every done in 0..at { pipelines.covers(buffers[done], ledger) }
      invariant every done in 0..step {
        pipelines.leader_of(ledger.stage_name(visits[done].process))
          == pipelines.leader_of(ledger.stage_name(visits[0].process))
      }

      pipelines.join(ledger.stage_of(visits[0].process), ledger.stage_of(visit.process))
    }
  }

  pipelines
}

// Returns the leader of the pipeline that a buffer moves in.
pub fn Pipelines.pipeline_of(self, buffer: Buffer, ledger: Ledger) -> Text {
  claim if @covers(buffer, ledger) { @is_within(buffer, result, ledger) }

  @leader_of(ledger.stage_of(buffer.succession()[0].process))
}

fn Pipelines.join(edit self, first: Str, second: Str) {
  claim every stage: Text {
    @leader_of(stage)
      == if (old self).leader_of(stage) == (old self).leader_of(second) {
        (old self).leader_of(first)
      } else {
        (old self).leader_of(stage)
      }
  }

  (leader, other) = (@leader_of(first), @leader_of(second))
  if other == leader { return }
  for _, edit its_leader in @leaders {
    if its_leader == other { its_leader = leader }
  }

  @leaders[other] = leader
}

fn Pipelines.leader_of(self, stage: Str) -> Text { @leaders.get(stage) else stage }
