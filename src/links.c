// The C side of links.stet.
#include "stet.h"
#include <dirent.h>
#include <errno.h>
#include <fcntl.h>
#include <inttypes.h>
#include <limits.h>
#include <stdio.h>
#include <stdlib.h>
#include <sys/stat.h>
#include <sys/sysmacros.h>
#include <unistd.h>

#define DESCRIPTOR_PATH "/proc/%" PRId64 "/fd/%" PRId64
#define MAPPING_PATH "/proc/%" PRId64 "/map_files/%" PRIx64 "-%" PRIx64

enum { PATH_BYTES = 96 };  // Either path fits, whatever its numbers.

static StetOutcome fail_with_errno(void) {
  if (errno == ENOENT || errno == ESRCH) return fail_with_LinkError(LinkError_gone);
  if (errno == EACCES || errno == EPERM) return fail_with_LinkError(LinkError_denied);
  return fail_with_LinkError(LinkError_other);
}

static StetOutcome status_of(const char *path, StetOutcome ok(FileStatus result)) {
  struct stat file;
  if (stat(path, &file) != 0) return fail_with_errno();
  return ok((FileStatus){
      .major = major(file.st_dev),
      .minor = minor(file.st_dev),
      .inode = file.st_ino,
      .bytes = (uint64_t)file.st_size,
      .is_unlinked_file = S_ISREG(file.st_mode) && file.st_nlink == 0,
  });
}

static StetOutcome links_descriptor_target(int64_t pid, int64_t descriptor,
                                           StetOutcome ok(Bytes result)) {
  char path[PATH_BYTES], target[PATH_MAX];
  snprintf(path, sizeof path, DESCRIPTOR_PATH, pid, descriptor);
  ssize_t size = readlink(path, target, sizeof target);

  // A file whose path is too long for Linux to give is no buffer, and mustn't hide the others.
  if (size < 0 && errno == ENAMETOOLONG) return ok(stet_bytes("", 0));
  if (size < 0) return fail_with_errno();
  return ok(stet_bytes(target, (size_t)size));
}

static StetOutcome links_descriptor_status(int64_t pid, int64_t descriptor,
                                           StetOutcome ok(FileStatus result)) {
  char path[PATH_BYTES];
  snprintf(path, sizeof path, DESCRIPTOR_PATH, pid, descriptor);
  return status_of(path, ok);
}

static StetOutcome links_mapping_status(int64_t pid, uint64_t start, uint64_t end,
                                        StetOutcome ok(FileStatus result)) {
  char path[PATH_BYTES];
  snprintf(path, sizeof path, MAPPING_PATH, pid, start, end);
  return status_of(path, ok);
}

// Whatever came through exec isn't close-on-exec, and all that this program opens itself is.
static StetOutcome links_close_all(StetOutcome ok(void)) {
  DIR *folder = opendir("/proc/self/fd");
  if (!folder) return fail_with_errno();
  for (struct dirent *entry; (entry = readdir(folder));) {
    int descriptor = atoi(entry->d_name);
    if (descriptor > STDERR_FILENO && fcntl(descriptor, F_GETFD) == 0) close(descriptor);
  }
  closedir(folder);
  return ok();
}

static StetOutcome links_close_input(StetOutcome ok(void)) {
  int nothing = open("/dev/null", O_RDONLY | O_CLOEXEC);
  if (nothing < 0) return fail_with_errno();
  StetOutcome outcome = dup2(nothing, STDIN_FILENO) < 0 ? fail_with_errno() : ok();
  close(nothing);
  return outcome;
}
