// That a change to a file is always seen is tested through the cache, in cache.tests.
import system { FakeDisk }
import tasks

with Fs, Disk, FileInfo, FileControl = FakeDisk.new()

test "a file that stays the same is read every time if it's up to 64K, and not if it's larger" {
  (size, readings) = each((65_536, 4), (65_537, 2))
  io.save("LICENSE", List.filled(size, u8(0)))
  for _ in 0..4 {
    _ = digest_file("LICENSE")
    _ = tasks.sleep(3s)
  }

  expect Disk.read_at_yielding.calls.count(call => call.args.at == 0) == readings
}
