// Reads the links in /proc that stand for a process's descriptors and mappings, which std has no
// call for. links.c implements this port with readlink and stat. It never opens a buffer, so it
// can't keep one alive, and it takes only numbers, so it can't be pointed at another path.

pub data FileStatus { major: u32, minor: u32, inode: u64, bytes: u64, is_unlinked_file: Bool }

// `gone` means that the descriptor, the mapping or the whole process has gone.
pub type LinkError = gone | denied | other

pub port Links {
  descriptor_target(pid: Int, descriptor: Int) readonly -> List<u8> fails LinkError
  descriptor_status(pid: Int, descriptor: Int) readonly -> FileStatus fails LinkError

  // Linux denies this without CAP_CHECKPOINT_RESTORE or CAP_SYS_ADMIN.
  mapping_status(pid: Int, start: u64, end: u64) readonly -> FileStatus fails LinkError
}

pub port Inherited {
  // Closes the descriptors that this program was started with, apart from the standard three.
  close_all() fails LinkError

  // Puts /dev/null in the place of standard input.
  close_input() fails LinkError
}
