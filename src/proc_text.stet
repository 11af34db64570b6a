// Parses the text that Linux gives in /proc. Processes choose their own names and those of their
// buffers, so every name is made safe to print here.
import printf
import ./sample { BufferId, Extent, SocketId }

// These are PF_EXITING and PF_KTHREAD, in the flags of /proc/PID/stat.
const exiting_flag: u64 = 0x4
const kernel_thread_flag: u64 = 0x20_0000

pub data Status {
  name: Text,
  parent_pid: Int,
  started: u64,
  is_exiting: Bool,  // True of a zombie too.
  is_kernel_thread: Bool,
}

pub data Mapping { start: u64, end: u64, buffer: BufferId, name: Text, extent: Extent }

pub data Malformed {}

fn printable(name: [u8]) -> Text { printf.replace_control_chars(name.utf8_lossy()) }

// Parses /proc/PID/stat. The name in it may itself have spaces and parentheses.
pub fn parse_status(text: [u8]) -> Status? {
  (head, tail) = text.cut_last(')')
  fields = (try tail).words().list()
  flags = try (try fields.get(6)).to_u64()
  Status {
    name: printable(try head.cut('(').1),
    parent_pid: try fields[1].to_int(),
    started: try (try fields.get(19)).to_u64(),
    is_exiting: (flags & exiting_flag) != 0,
    is_kernel_thread: (flags & kernel_thread_flag) != 0,
  }
}

// Returns the buffer's name if `path`, which a descriptor or a mapping refers to, is an anonymous
// shared memory file.
pub fn buffer_name(path: [u8]) -> Text? {
  unlinked = try path.strip_suffix(" (deleted)")
  printable(try (unlinked.strip_prefix("/memfd:") else unlinked.strip_prefix("/dev/shm/")))
}

// Returns the mappings of buffers that /proc/PID/maps lists.
pub fn parse_mappings(text: [u8]) -> List<Mapping> {
  var mappings = List<Mapping>()
  for line in text.split('\n') {
    path_at = line.find('/') else continue
    if not line.ends_with(" (deleted)") { continue }

    // A newline in a name is escaped here, though not in a descriptor's link.
    name = buffer_name(line[path_at..].replace(`\012`, "\n")) else continue
    mappings.push(parse_mapping(line[..path_at], name) else fail Malformed {})
  }

  mappings
}

// Parses fields such as "7f5a13b60000-7f5a13b61000 rw-s 00000000 00:01 1048".
fn parse_mapping(fields: [u8], take name: Text) -> Mapping? {
  [range, _, offset, device, inode] = fields.words().list() else return none
  (start, end) = try hex_pair(range, '-')
  (major, minor) = try hex_pair(device, ':')
  buffer = BufferId {
    major: try u32.of(major),
    minor: try u32.of(minor),
    inode: try inode.to_u64(),
  }

  reach = try (try end.checked_sub(start)).checked_add(try hex(offset))
  Mapping { start, end, buffer, name, extent: Extent { bytes: reach, is_exact: false } }
}

fn hex(digits: [u8]) -> u64? { u64.of(try digits.parse_digits(16)) }

fn hex_pair(text: [u8], separator: u8) -> (u64, u64)? {
  (first, second) = text.cut(separator)
  (try hex(first), try hex(try second))
}

// Returns the number that follows a label at the start of a line.
fn number_after(label: Str, text: [u8]) -> Int? {
  line = try text.split('\n').first_where(it => it.starts_with(label))
  (try line[label.size..].words().first()).to_int()
}

// Returns the soft limit from /proc/PID/limits. Linux never lets this one be "unlimited".
pub fn descriptor_limit(text: [u8]) -> Int? { number_after("Max open files", text) }

// Parses a descriptor's target, such as "socket:[8342]".
pub fn socket_id(target: [u8]) -> SocketId? {
  digits = try (try target.strip_prefix("socket:[")).strip_suffix("]")
  SocketId { inode: try digits.to_u64() }
}

// Returns how many descriptors wait in a Unix socket, from its file in /proc/PID/fdinfo.
pub fn unread_count(text: [u8]) -> Int? { number_after("scm_fds:", text) }

// Every Python process has the same name, so such a stage is named after its script instead.
pub fn is_python(name: Str) -> Bool { name.starts_with("python") }

// Returns the script or the module that a Python process runs, from its /proc/PID/cmdline.
pub fn script_name(command_line: [u8]) -> Text? {
  words = command_line.split(0).list()
  for at in 1..words.size {
    word = words[at]
    if word.is_empty() or word == "-c".bytes or word == "-".bytes { return none }
    is_value = words[at - 1] == "-W".bytes or words[at - 1] == "-X".bytes
    if not word.starts_with("-") and not is_value {
      return printable(word.cut_last('/').1 else word)
    }
  }

  none
}
