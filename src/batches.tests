// Cameras in which one stage frees its frames in batches. Each is watched for 10 s.
import ./findings
import ./report { Report }
import ./rig { Stage, Turn, never_ends, play }

const end = 10_000

// It frees the frames that it has had for `age` ms, at `phase` and every `period` ms from then.
data Batcher { stage: Stage = :writer, age: Int = 0, period: Int, phase: Int = 0 }

fn Batcher.turn(self, inode: Int, from: Int) -> Turn {
  to = ((from + @age - @phase).floor_div(@period) + 1) * @period + @phase
  Turn { stage: @stage, inode, from, to }
}

// From `start`, capture makes 30 frames a second. The encoder has each for 25 ms, and passes it on.
fn frames(batcher: Batcher, start: Int = -500) -> List<Turn> {
  List.filled_by((end - start) * 30 / 1000 + 1, inode => inode).flat_map(inode => {
    made = start + inode * 1000 / 30
    List.filled(1, Turn { stage: :capture, inode, from: made, to: made + 3 }) + [
      Turn { stage: :encoder, inode, from: made + 3, to: made + 28, via: :mapping(0x1000) },
      batcher.turn(inode, made + 28),
    ]
  })
}

// Has the stage keep one frame in `stride` for good.
fn leaking(turns: [Turn], stage: Stage, stride: Int = 15) -> List<Turn> {
  turns.map(turn => {
    is_lost = turn.stage == stage and turn.inode % stride == 0
    if is_lost { Turn { ..turn, to: never_ends } } else { turn }
  })
}

data Outline { verdicts: List<Text>, blamed: List<Text> = [] }

fn outline(turns: [Turn]) -> Outline {
  ledger = play(turns, end, pause: 23)
  text = Report { ledger }.text(findings.of(ledger, 1000))
  Outline {
    verdicts: text.lines().filter_map(line => copy try line.strip_prefix(`"frame": `)),
    blamed: text.lines().filter_map(line => copy (try line.strip_prefix("Overdue at ")).cut(' ').0),
  }
}

const encoder_leaks = Outline { verdicts: ["GROWING LEAK"], blamed: ["encoder"] }

test "an encoder that loses 2 frames a second is a leak, though the writer flushes in batches" {
  writer = Batcher { period: each(2000, 3000, 4000), phase: 500 * each(0..8) }
  expect outline(leaking(frames(writer), :encoder)) == encoder_leaks
}
