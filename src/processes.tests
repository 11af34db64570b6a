import system { FakeDisk }
import ./rig/fake_proc { FakeLinks, add_descriptor, add_process, buffer_bytes, set_mapping }

with Fs, Disk, FileInfo, FileControl = FakeDisk.new(), Links = FakeLinks {}

fn first_holdings() -> Holdings {
  :found(holdings, _) = inspect(list()[0]) else panic("the process is readable")
  holdings
}

fn first_references() -> List<Reference> { first_holdings().references }

test "a descriptor and a mapping of one file name one buffer, and other files are left out" {
  add_process(10, "encoder")
  add_descriptor(10, 3, 7)
  add_descriptor(10, 4, 8, "socket:[8]")
  add_descriptor(10, 5, 9, "/tmp/log (deleted)")
  set_mapping(10, 7)

  references = first_references()
  expect references.map(it => it.via) == [:descriptor(3), :mapping(0x1000)]
  expect references.all(it => it.buffer == BufferId { major: 0, minor: 1, inode: 7 })
  expect references.all(it => it.extent == Extent { bytes: buffer_bytes })
}

test "without privilege, a mapped buffer's size is estimated" {
  add_process(10, "encoder")
  set_mapping(10, 7)
  io.remove_tree("/proc/10/map_files")
  expect first_references()[0].extent == Extent { bytes: 4096, is_exact: false }
}

test "a descriptor that's reused while it's read is skipped" {
  add_process(10, "encoder")
  add_descriptor(10, 3, 7, each("socket:[7]", "/memfd:audio (deleted)"))
  Links.descriptor_target.answer_next(copy "/memfd:frame (deleted)".bytes)
  expect first_references().is_empty()
}

test "a socket that's closed or replaced while it's read is skipped, and the process is readable" {
  add_process(10, "writer")
  for descriptor in 3..=5 {
    add_descriptor(10, descriptor, descriptor, "socket:[{descriptor}]")
  }

  io.make_folders("/proc/10/fdinfo")
  for descriptor in [3, 5] { io.save("/proc/10/fdinfo/{descriptor}", "scm_fds: 40\n") }
  Links.descriptor_target.answer_next(copy "socket:[99]".bytes)

  :found(_, descriptors) = inspect(list()[0]) else panic("the process is readable")
  expect descriptors.unread == Map.of_pairs([(SocketId { inode: 5 }, 40)])
}

test "a mapping that's replaced while it's read doesn't take the other file's size" {
  add_process(10, "encoder")
  set_mapping(10, 7)
  io.save("/proc/10/map_files/4096", "8 /memfd:frame (deleted)")
  expect first_references()[0].extent == Extent { bytes: 4096, is_exact: false }
}

test "a file whose path looks removed is a buffer just if it has no name, however it's held" {
  add_process(10, "encoder")
  file = FileStatus {
    major: 0,
    minor: 1,
    inode: 7,
    bytes: 4096,
    is_unlinked_file: each(false, true),
  }

  (is_open, is_mapped) = each((true, false), (false, true), (true, true))
  if is_open {
    add_descriptor(10, 3, 7, "/dev/shm/frame (deleted)")
    Links.descriptor_status.answer_next(file)
  }

  if is_mapped {
    io.save("/proc/10/maps", "1000-2000 rw-s 0 00:01 7 /dev/shm/frame (deleted)\n")
    Links.mapping_status.answer_next(file)
  }

  expect first_references().size
    == if file.is_unlinked_file { Int(is_open) + Int(is_mapped) } else { 0 }
}

test "a process that goes, or whose pid is reused, while it's read has exited" {
  add_process(10, "encoder")
  process = list()[0]
  match each(0..3) {
    0 => io.remove_tree("/proc/10")
    1 => add_process(10, "encoder", is_exiting: true)
    else => add_process(10, "other", started: 99)
  }

  expect inspect(process) is :exited
}

test "a process outlives its first thread" {
  add_process(10, each("encoder", "python3"), is_exiting: true)
  add_process(11, "worker", started: 60)
  io.save("/proc/10/cmdline", "")
  io.save("/proc/11/cmdline", "python3\0encoder.py\0")
  io.make_folders("/proc/10/task/11")
  add_descriptor(11, 3, 7)
  expect first_references().map(it => it.process.pid) == [10]
}

test "a process that can't be read isn't taken to hold nothing" {
  add_process(10, "encoder")
  Fs.denied = ["/proc/10/maps"]
  expect inspect(list()[0]) is :unreadable("encoder")
}

test "a Python stage is named after its script" {
  add_process(10, "python3")
  io.save("/proc/10/cmdline", "python3\0rig/writer.py\0")
  add_descriptor(10, 3, 7)
  expect first_holdings().stage == "writer.py"
}

test "a Python stage has its script's name even if it holds nothing or can't be read" {
  add_process(10, "python3")
  io.save("/proc/10/cmdline", "python3\0rig/writer.py\0")
  expect first_holdings().stage == "writer.py"

  Fs.denied = ["/proc/10/maps"]
  expect inspect(list()[0]) is :unreadable("writer.py")
}
