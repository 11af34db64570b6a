# Notes

## Open questions
- **Which memory is an "anonymous shared memory file"?** Taken to be a memfd, or a file in /dev/shm
  whose name has been removed. Named files, System V segments, dma-bufs and anonymous mappings that
  never had a descriptor are left out.
- **How long may a pool take to fill?** A pool that is still filling looks just like a leak. It's
  taken to be stable if it gained no buffer in the last quarter of the watch.

## Rules that must always hold
1. A buffer's size counts once in the total, however many holders it has.
2. Two buffers are never taken for one, even if they have the same name.
3. A buffer isn't released while any descriptor or mapping of it remains.
4. A stable pool is never reported as a growing leak.
5. A steady leak is reported, under the process that keeps the buffers, with what keeps them alive.
6. Watching never changes the watched processes, and never keeps a buffer alive.
