fn buffer(inode: u64) -> BufferId { BufferId { major: 0, minor: 1, inode } }
fn process(pid: Int) -> ProcessId { ProcessId { pid, started: 0 } }

fn frame(id: BufferId, pid: Int, via: Via) -> Reference {
  Reference { process: process(pid), via, buffer: id, name: "frame", extent: Extent { bytes: 100 } }
}

test "descriptors and mappings of one file are one buffer" {
  sample = Sample.of(Map(), [
    frame(buffer(7), 1, :descriptor(3)),
    frame(buffer(7), 2, :descriptor(9)),
    frame(buffer(7), 1, :mapping(0x1000)),
  ])

  expect sample.buffers.size == 1
  sighting = sample.buffers[buffer(7)]
  expect sighting.extent.bytes == 100
  expect sighting.grips[process(1)] == [:descriptor(3), :mapping(0x1000)]
  expect sighting.grips[process(2)] == [:descriptor(9)]
}

test "files with one name stay distinct, even with one inode number on two devices" {
  ids = [buffer(7), buffer(8), BufferId { ..buffer(7), minor: 25 }]
  expect Sample.of(Map(), ids.map(id => frame(id, 1, :descriptor(3)))).buffers.size == 3
}

test "a partial mapping doesn't shrink a buffer, but truncating it does" {
  known = Extent { bytes: 8192 }
  expect known.updated(Extent { bytes: 4096, is_exact: false }) == known
  expect known.updated(Extent { bytes: 4096 }).bytes == 4096
  expect known.updated(Extent { bytes: 16384, is_exact: false }).bytes == 16384
}

test "a file's length is its size, however far a mapping in the same sample reaches" {
  opened = frame(buffer(7), 1, :descriptor(3))
  estimate = Extent { bytes: each(4096, 1 << 30), is_exact: false }
  mapped = Reference { ..opened, via: :mapping(0x1000), extent: estimate }
  sample = Sample.of(Map(), each([opened, mapped], [mapped, opened]))
  expect sample.buffers[buffer(7)].extent == Extent { bytes: 100 }
}

test "a later mapping that only fills out the last page leaves the length as it was" {
  known = Extent { bytes: 5000 }
  expect known.updated(Extent { bytes: 8192, is_exact: false }) == known
  expect known.updated(Extent { bytes: 12288, is_exact: false }).bytes == 12288
}
