import ./rig { Turn, play }

fn sizes(turns: [Turn]) -> List<(Text, Int)> {
  of(play(turns, 100)).map(population => (copy population.label, Int(population.buffers.size)))
}

fn sizes_of_names(names: [Str]) -> List<(Text, Int)> {
  sizes(List.filled_by(names.size, inode => Turn { stage: :capture, inode, name: names[inode] }))
}

expect sizes_of_names(["frame", "audio", "frame", "audio"]) == [("frame", 2), ("audio", 2)]

expect sizes_of_names(["cam-raw", "cam-raw", "cam-jpg", "cam-jpg"])
  == [("cam-raw", 2), ("cam-jpg", 2)]

expect sizes_of_names(["pool0", "pool1", "frame-9.y", "frame-10.uv"])
  == [("pool*", 2), ("frame-*", 2)]

expect sizes_of_names(["psm_ab12", "psm_ffee", "psm_9c"]) == [("psm_*", 3)]
expect sizes_of_names(["xQrT", "b7Zk", "é", ""]) == [("*", 4)]
expect sizes_of_names(["h264", "h264"]) == [("h264", 2)]

test "stages that share no buffer have their own populations, even with one name" {
  expect sizes([Turn { stage: :capture, inode: 1 }, Turn { stage: :preview, inode: 2 }])
    == [("frame", 1), ("frame", 1)]
}

test "one handoff joins two stages, though others were missed" {
  turns = [
    Turn { stage: :capture, inode: 1 },
    Turn { stage: :writer, inode: 2 },
    Turn { stage: :capture, inode: 3, to: 20 },
    Turn { stage: :encoder, inode: 3, from: 20, to: 40 },
    Turn { stage: :encoder, inode: 4, to: 20 },
    Turn { stage: :writer, inode: 4, from: 20, to: 40 },
  ]

  expect sizes(turns) == [("frame", 4)]
}

test "every buffer is in one population, whatever its name" (names: List<Text>) {
  expect sizes_of_names(names.map(name => name[..])).sum(it => it.1) == names.size
}
