import io
import system { FakeDisk }
import ./rig/fake_proc { FakeLinks, add_descriptor, add_process }
import ./links { Links }

with Fs, Disk, FileInfo, FileControl = FakeDisk.new(), Links = FakeLinks {}

const own_pid = 30

fn next_pids(edit sampler: Sampler) -> List<Int> { sampler.next().processes.map((id, _) => id.pid) }

test "descendants are followed, even as orphans, and a reused pid isn't" {
  add_process(10, "rig")
  add_process(11, "capture", parent: 10)
  add_process(20, "other")
  var sampler = Sampler([10], own_pid)
  expect next_pids(edit sampler) == [10, 11]

  add_process(10, "stranger", started: 90)
  add_process(11, "capture", parent: 1)
  add_process(5, "encoder", parent: 11, started: 80)
  expect next_pids(edit sampler) == [11, 5]
}

test "a child is followed if the pids wrapped round just as it was forked" {
  add_process(32767, "rig")
  add_process(300, "capture", parent: 32767)
  var sampler = Sampler([32767], own_pid)
  expect next_pids(edit sampler).sorted() == [300, 32767]
}

test "just the descendants are followed, whatever order their pids are in" (drawn: List<(u8, u8)>) {
  var family: List<Int> = [100], strangers: List<Int> = [101]
  add_process(100, "rig")
  add_process(101, "other")
  for (offset, choice) in drawn.first_items(12) {
    (pid, earlier) = (40 + Int(offset), family + strangers)
    if earlier.has(pid) { continue }
    parent = earlier[Int(choice) % earlier.size]
    add_process(pid, "child", parent)
    if family.has(parent) { family.push(pid) } else { strangers.push(pid) }
  }

  var sampler = Sampler([100], own_pid)
  expect next_pids(edit sampler).sorted() == family.sorted()
}

test "the watcher is left out, but not its children" {
  add_process(own_pid, "unreleased")
  add_process(31, "capture", parent: own_pid)
  var sampler = if each(true, false) { Sampler([own_pid], own_pid) } else { Sampler([], own_pid) }
  expect next_pids(edit sampler) == [31]
}

test "a new child is followed, and so is an orphan that's adopted before it's first sampled" {
  add_process(own_pid, "unreleased")
  add_process(20, "other")
  var sampler = Sampler.of_new_children(own_pid)
  add_process(31, "script", parent: own_pid)
  expect next_pids(edit sampler) == [31]

  add_process(33, "capture", parent: own_pid)
  add_process(34, "encoder", parent: 33)
  expect next_pids(edit sampler) == [31, 33, 34]
}

test "an older child isn't followed, and nor are its descendants, even once they're adopted" {
  add_process(10, "logger", parent: own_pid)
  add_process(11, "logger", parent: 10)
  var sampler = Sampler.of_new_children(own_pid)
  add_process(11, "logger", parent: own_pid)
  add_process(31, "script", parent: own_pid)
  add_process(32, "logger", parent: 10)
  expect next_pids(edit sampler) == [31]

  add_process(32, "logger", parent: own_pid)
  add_process(10, "capture", parent: own_pid, started: 90)
  expect next_pids(edit sampler) == [31, 10]
}

test "a pid that isn't running is refused" {
  add_process(10, "rig")
  expect Sampler([10, 99], own_pid) fails NoSuchProcess { pid: 99 }
}

test "a process that becomes unreadable keeps its buffers until it exits" {
  add_process(10, "encoder")
  add_descriptor(10, 3, 7)
  var sampler = Sampler([], own_pid)
  expect sampler.next().buffers.size == 1

  Fs.denied = ["/proc/10/maps"]
  for _ in 0..2 { expect sampler.next().buffers.size == 1 }
  expect sampler.unreadable.size == 1

  io.remove("/proc/10/stat")
  expect sampler.next().buffers.is_empty()
}
