// Which buffers of one name move among the same stages. names.tests has the sorting of names.
import ./rig/turns { Turn, capture, encoder, play, preview, writer }

fn sizes(turns: [Turn]) -> List<(Text, Int)> {
  of(play(turns, 100)).map(population => (population.label(), Int(population.buffers.size)))
}

test "stages that share no buffer have their own populations, even with one name" {
  expect sizes([Turn { holder: capture, inode: 1 }, Turn { holder: preview, inode: 2 }])
    == [("frame", 1), ("frame", 1)]
}

test "one handoff joins two stages, though others were missed" {
  turns = [
    Turn { holder: capture, inode: 1 },
    Turn { holder: writer, inode: 2 },
    Turn { holder: capture, inode: 3, to: 20 },
    Turn { holder: encoder, inode: 3, from: 20, to: 40 },
    Turn { holder: encoder, inode: 4, to: 20 },
    Turn { holder: writer, inode: 4, from: 20, to: 40 },
  ]

  expect sizes(turns) == [("frame", 4)]
}
