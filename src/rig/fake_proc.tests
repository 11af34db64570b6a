// A stand-in for /proc: files on a fake disk, where a link is a file that says "INODE TARGET".
import io
import system
import /src/links { FileStatus, LinkError, Links }

pub const buffer_bytes: u64 = 8192

pub data FakeLinks {}

fn read_without_waiting(path: Path) -> List<u8> {
  file = io.open(path)
  file.read_exact(0, file.size()) else panic("a file has its size")
}

fn read_link(path: Path) -> (FileStatus, List<u8>) {
  text = read_without_waiting(path) catch _ { fail LinkError.gone }
  (number, some(target)) = text.cut(' ') else panic("a fake link has a target")
  inode = number.to_u64() else panic("a fake link has an inode")
  is_unlinked_file = target.ends_with("(deleted)")
  (FileStatus { major: 0, minor: 1, inode, bytes: buffer_bytes, is_unlinked_file }, target)
}

pub FakeLinks is Links {
  fn descriptor_target(self, pid: Int, descriptor: Int) -> List<u8> {
    read_link("/proc/{pid}/fd/{descriptor}").1
  }

  fn descriptor_status(self, pid: Int, descriptor: Int) -> FileStatus {
    read_link("/proc/{pid}/fd/{descriptor}").0
  }

  fn mapping_status(self, pid: Int, start: u64, _end: u64) -> FileStatus {
    read_link("/proc/{pid}/map_files/{start}").0
  }
}

pub fn add_process(
  pid: Int,
  name: Str,
  parent: Int = 1,
  started: Int = 50,
  is_exiting: Bool = false,
) {
  for folder in ["fd", "map_files", "task"] { io.make_folders("/proc/{pid}/{folder}") }
  flags = if is_exiting { 4 } else { 0 }
  io.save(
    "/proc/{pid}/stat",
    "{pid} ({name}) S {parent} 0 0 0 0 {flags} {"0 ".repeat(12)}{started}",
  )
  io.save("/proc/{pid}/maps", "")
  io.save("/proc/{pid}/limits", limits_text(1024))
}

pub fn limits_text(open_files: Int) -> Text {
  """
    Limit                     Soft Limit           Hard Limit           Units
    Max processes             96334                96334                processes
    Max open files            {open_files}         20000                files
    """
}

pub fn add_descriptor(
  pid: Int,
  descriptor: Int,
  inode: Int,
  target: Str = "/memfd:frame (deleted)",
) {
  io.save("/proc/{pid}/fd/{descriptor}", "{inode} {target}")
}

// Maps the first 4,096 bytes of the buffer at the address 0x1000.
pub fn set_mapping(pid: Int, inode: Int) {
  io.save("/proc/{pid}/maps", "1000-2000 rw-s 0 00:01 {inode} /memfd:frame (deleted)\n")
  io.save("/proc/{pid}/map_files/4096", "{inode} /memfd:frame (deleted)")
}
