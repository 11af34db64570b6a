fn status_line(name: Str, flags: Int) -> Text {
  "41 ({name}) S 40 41 41 0 -1 {flags} 90 0 0 0 0 0 0 0 20 0 1 0 5150 2990080 220\n"
}

test "a status is read, whatever the process calls itself" {
  name = each("encoder", "a) R 1 (b", "")
  expect parse_status(status_line(name, 4194304))
    == Status { name, parent_pid: 40, started: 5150, is_exiting: false, is_kernel_thread: false }
}

expect parse_status(status_line("a", 4194308))?.is_exiting == true
expect parse_status(status_line("a", 2129984))?.is_kernel_thread == true
expect parse_status("41 (a) S 40") is none

expect buffer_name("/memfd:frame (deleted)") == "frame"
expect buffer_name("/memfd:a/b (deleted) (deleted)") == "a/b (deleted)"
expect buffer_name("/memfd: (deleted)") == ""
expect buffer_name("/dev/shm/frame (deleted)") == "frame"
expect buffer_name("/dev/shm/frame") is none
expect buffer_name("/tmp/log (deleted)") is none
expect buffer_name("socket:[12]") is none

test "only the mappings of buffers are listed" {
  maps = """
    55d0c0a00000-55d0c0a21000 rw-p 00000000 00:00 0                          [heap]
    7f5a12f09000-7f5a12f0b000 rw-s 00000000 00:01 1049                       /dev/zero (deleted)
    7f5a13b60000-7f5a13b61000 r--p 00002000 00:1a 1048                       /memfd:a b (deleted)
    7f5a13c00000-7f5a13c26000 r--p 00000000 fe:00 77                         /usr/lib/libc.so.6
    """
  expect parse_mappings(maps) == [
    Mapping {
      start: 0x7f5a13b60000,
      end: 0x7f5a13b61000,
      buffer: BufferId { major: 0, minor: 26, inode: 1048 },
      name: "a b",
      extent: Extent { bytes: 0x3000, is_exact: false },
    },
  ]
}

test "a name with a newline is the same in a mapping as in a link, and is safe to print" {
  expect parse_mappings(`1000-2000 rw-s 0 00:01 5 /memfd:a\012b (deleted)`)[0].name == "a\u{fffd}b"
  expect buffer_name("/memfd:a\nb (deleted)") == "a\u{fffd}b"
}

expect parse_mappings("2000-1000 rw-s 0 00:01 5 /memfd:a (deleted)") fails Malformed {}

expect descriptor_limit("Max processes  96  97  processes\nMax open files  12  4096  files\n") == 12
expect descriptor_limit("") is none

expect socket_id("socket:[8342]") == SocketId { inode: 8342 }
expect socket_id(each("pipe:[8342]", "/memfd:socket:[8342] (deleted)")) is none
expect unread_count("pos:\t0\nino:\t8342\nscm_fds: 40\n") == 40
expect unread_count("pos:\t0\nino:\t8342\n") is none

fn script_of(command: Str) -> Text? { script_name("{command} ".replace(" ", "\0")) }

expect script_of("python3 -u -X dev stages/encoder.py --fast") == "encoder.py"
expect script_of("python3 -m camera.writer") == "camera.writer"
expect script_of("python3 -c pass") is none
expect script_of("python3") is none

test "no text makes a parser panic" (text: List<u8>) {
  _ = parse_status(text)
  _ = script_name(text)
  _ = descriptor_limit(concat(["Max open files", text]))
  _ = parse_mappings(concat([text, "/memfd:a (deleted)"])) catch _ { [] }
}
