import system { FakeDisk, FileTime }
import unix { FileInfo }

fn checkout() -> FakeDisk {
  var disk = FakeDisk.new()
  for folder in ["one", "two"] {
    disk.write_file("{folder}/notice.sh", "cat LICENSE")
    disk.write_file("{folder}/LICENSE", "MIT")
    disk.write_file("{folder}/COPYING", "MIT")
  }

  disk.folders["kept"] = true
  disk
}

with Fs, Disk, FileInfo, FileControl = checkout()

const zlib = Component { script: "notice.sh", version: "1.3", inputs: ["LICENSE", "COPYING"] }

fn cache_for(base: Str = "one") -> Cache { Cache { folder: "kept", base } }

fn found(
  name: Str = "zlib",
  declared: Component = zlib,
  base: Str = "one",
  max_bytes: Int = 1 << 30,
) -> List<u8>? {
  if cache_for(base).look_up(name, declared, max_bytes) is :hit(notice) { notice } else { none }
}

fn miss_for(name: Str = "zlib", declared: Component = zlib) -> Miss {
  :miss(miss) = cache_for().look_up(name, declared, 1 << 30) else panic("it's kept already")
  miss
}

fn keep(notice: [u8], name: Str = "zlib", declared: Component = zlib) {
  expect miss_for(name, declared).keep(notice) is none
}

fn only_entry() -> Path {
  [name] = io.list_names("kept") else panic("there isn't just one entry")
  "kept/{name}"
}

test "only a component with a version or an input can be kept" {
  expect not can_keep(Component { script: "a" })
  expect can_keep(Component { script: "a", version: "1" })
  expect can_keep(Component { script: "a", inputs: ["b"] })
}

test "any notice comes back byte for byte, from any checkout, if it isn't too large" (
  notice: List<u8>,
) {
  keep(notice)
  expect found(base: "two", max_bytes: notice.size) == notice
  expect found(max_bytes: Int.max_value()) == notice
  expect found(max_bytes: notice.size - 1) is none
}

test "a notice isn't found under another name, or for a component that's declared another way" {
  keep("notice")
  expect found(name: each("Zlib", "zlib ")) is none
  expect found(
    declared: each(
      Component { ..zlib, script: "./notice.sh" },
      Component { ..zlib, version: "1.3 " },
      Component { ..zlib, version: none },
      Component { ..zlib, inputs: ["LICENSE"] },
      Component { ..zlib, inputs: ["COPYING", "LICENSE"] },
      Component { ..zlib, inputs: ["LICENSE", "./COPYING"] },
    )
  ) is none
}

test "each state of the files has its own notice, and the earlier ones stay" {
  path: Path = "one/{each("notice.sh", "LICENSE", "COPYING")}"
  earlier = io.read(path)
  keep("older")
  io.save(path, earlier.reversed())
  keep("newer")
  expect found() == "newer".bytes
  io.save(path, earlier)
  expect found() == "older".bytes
}

test "bytes that move from one input to the next are a change" {
  keep("notice")
  io.save("one/LICENSE", "MITM")
  io.save("one/COPYING", "IT")
  expect found() is none
}

test "a link is followed, even out of the manifest's folder" {
  keep("notice")
  io.remove("one/LICENSE")
  file_details.make_symlink("../two/LICENSE", "one/LICENSE")
  expect found() == "notice".bytes
  io.save("two/LICENSE", "BSD")
  expect found() is none
}

test "a notice isn't kept if a file differs after the script, but is if it was only written again" {
  path: Path = "one/{each("notice.sh", "LICENSE", "COPYING")}"
  (miss, earlier) = (miss_for(), io.read(path))
  io.save(path, "BSD")
  expect miss.keep("notice") == "its script or an input changed while the script ran"

  io.remove(path)
  expect miss.keep("notice") == "{path.display()}: no such file or folder"

  expect io.list_names("kept").is_empty()

  io.save(path, earlier)
  expect miss.keep("notice") is none
  expect found() == "notice".bytes
}

test "a notice isn't kept if an input couldn't be read before the script, even if it can be after" {
  Fs.denied = ["one/SECRET"]
  (input, reason) = each(
    ("GONE", system.FsError.missing),
    ("SECRET", :denied),
    ("../two", :is_folder),
    ("/dev/null", :not_file),
  )
  miss = miss_for(declared: Component { ..zlib, inputs: ["LICENSE", input] })
  io.save("one/GONE", "made by the script")
  expect miss.keep("notice") == "{manifest.locate(input, "one")}: {reason}"

  expect io.list_names("kept").is_empty()
}

test "an entry that's cut short or damaged anywhere counts as absent, and is replaced" {
  keep("notice")
  var entry = io.read(only_entry())
  position = each(0..checksum_size + "notice".size)
  match each("cut", "flip", "insert") {
    "cut" => entry.truncate(position)
    "flip" => entry[position] ^= 1
    else => entry.insert(position + 1, '\n')
  }

  io.save(only_entry(), entry)
  keep("newer")
  expect found() == "newer".bytes
}

test "damage is seen at the end of a long notice too" {
  keep("x".repeat(chunk_size + 1))
  expect found() is not none
  io.open_to_write(only_entry()).write_at(checksum_size + chunk_size, "y")
  expect found() is none
}

test "an entry that can't be read is replaced, and what a link leads to is left alone" {
  keep("notice")
  entry = only_entry()
  match each("mode", "folder", "link") {
    "mode" => file_details.chmod(entry, 0)
    "folder" => {
      io.remove(entry)
      io.make_folders("{entry}/inner")
    }
    else => {
      io.remove(entry)
      file_details.make_symlink("../one/LICENSE", entry)
    }
  }

  keep("newer")
  expect found() == "newer".bytes and io.read("one/LICENSE") == "MIT".bytes
}

test "an entry is no good under the name of another" {
  keep("of icons", name: "icons")
  other = io.read(only_entry())
  io.remove(only_entry())
  keep("of zlib")
  io.save(only_entry(), other)
  expect found() is none
}

test "a notice that doesn't fit on the disk takes up none of it" {
  Fs.free_bytes = each(0, 10, 70)
  expect miss_for().keep("a longer notice") is some(reason) and reason.ends_with("the disk is full")
  expect io.list_names("kept").is_empty()
}

test "a change is seen anywhere in a long input" {
  var contents = List.filled(300_000, u8(0))
  io.save("one/LICENSE", contents)
  keep("notice")
  contents[each(0, 65_536, 299_999)] = 1
  io.save("one/LICENSE", contents)
  expect found() is none
}

test "a notice is still kept if another run makes its entry at the same moment" {
  miss = miss_for()
  Disk.open_to_change.answer_next(:failed(:exists))
  expect miss.keep("notice") is none and found() == "notice".bytes
}

test "a folder that's there but can't be used isn't refused, and only fails to keep" {
  file_details.chmod("kept", each(0, 0o555))
  :miss(miss) = Cache.open("kept", "one").look_up("zlib", zlib, 100) else panic("nothing is kept")
  expect miss.keep("notice") is some(reason) and reason.ends_with("{system.FsError.denied}")
}

// These were written by a build from before components had `args`.
test "the entries that an earlier release kept are still found" {
  (declared, key, checksum) = each(
    (
      Component { script: "notice.sh", version: "1.3" },
      "3d23e949023966c0fcb31e4074608c5ce6843f539ab8d1cd046e7e2cd86c1f28",
      "a61b7c3030e9c1b739e58397fd2e2309a2151244d516dc67163a8426032095e7",
    ),
    (
      Component { script: "notice.sh", inputs: ["LICENSE"] },
      "aa19ca92d0fa1f4ca067a8e7880f3373f31bdb6d9b5abdb6862faed4fa5f7b01",
      "d4327a356a5b7c2be2ecb1597af43d50e0fdfdf4a08eb406d20cba64238c298d",
    ),
  )
  io.save("one/notice.sh", "#!/bin/sh\necho MIT\n")
  io.save("kept/{key}", "{checksum}\nMIT\n")
  expect found(declared: declared) == "MIT\n".bytes
}

// A disk whose clock only moves in ticks, so that two changes can leave a file the same times.
type CoarseTimes { tick: Duration }

CoarseTimes is FileInfo {
  fn stat_of(self, file: system.OpenFile) -> FileInfo.stat_of {
    var answer = FileInfo.stat_of(file)
    if edit answer is :ok(found) {
      found.changed =
        FileTime.of(Moment.from_ms(found.changed.moment().ms() / @tick.ms() * @tick.ms()))
    }

    answer
  }

  forward stat, id_of, open_parent, read_folder, read_names, read_link_in, disk_space, get_attribute
  forward read_attributes, check_access, has_writer_in, real_path_of, take_cause, forget_causes
  forward are_new_files_private
}

const large_size = 70_000

// Changes the last byte of one/LICENSE, and leaves its size and modification time as they were.
fn change_license(to: u8, in_place: Bool) {
  contents = List.filled(large_size - 1, u8(0)) + [to]
  if in_place {
    io.open_to_write("one/LICENSE").write_at(0, contents)
  } else {
    io.save("one/LICENSE", contents)
  }

  file_details.set_times("one/LICENSE", FileTime.from_seconds(1), FileTime.from_seconds(1))
}

// How many times the last byte of one/LICENSE has been read.
fn large_reads() -> Int {
  Disk.read_at_yielding.calls.count(call => {
    call.result is some(:ok(count)) and count > 0 and call.args.at + count == large_size
  })
}

table Pause | time: Duration {
  moment    | 3ms
  blink     | 150ms
  second    | 1s
  long      | 3s
}

type Step = keep | change(Bool, in_place: Bool) | pause(Pause)
type Steps = List<Step> where it.size <= 16

test "a shared file's every change is seen, and it isn't read for each component" (
  steps: Steps,
  is_fat: Bool,
) {
  with FileInfo = CoarseTimes { tick: if is_fat { 2s } else { 10ms } } {
    var last_byte: u8 = 0, kept = Set<u8>()
    change_license(last_byte, in_place: true)
    for step in steps {
      match step {
        :keep => if kept.add(last_byte) { keep([last_byte]) }
        :change(to, in_place) => {
          last_byte = if to { 1 } else { 0 }
          change_license(last_byte, in_place)
        }
        :pause(pause) => _ = tasks.sleep(pause.time)
      }

      if kept.has(last_byte) { expect found() == [last_byte] } else { expect found() is none }
    }

    // A new state that's left alone is soon read for the last time, however its path is spelled.
    _ = tasks.sleep(3s)
    change_license(2, in_place: true)
    _ = found()
    _ = tasks.sleep(3s)
    earlier = large_reads()
    for input in ["LICENSE", "./LICENSE", "../one/LICENSE"] {
      keep("notice", name: input, declared: Component { ..zlib, inputs: [input] })
      keep("notice", name: input, declared: Component { ..zlib, script: input })
    }

    expect large_reads() - earlier == 1
  }
}

// After the first, writes through a mapping don't change a file's times.
test "a change is seen without any new time, if a program has had the file open for writing" {
  change_license(0, in_place: true)
  file_details.make_symlink("LICENSE", "one/link")
  declared = Component { ..zlib, inputs: [each("LICENSE", "link")] }
  writer = io.open_to_write("one/LICENSE")
  with FileInfo = CoarseTimes { tick: 24h } {
    keep("notice", declared: declared)
    _ = tasks.sleep(3s)
    expect found(declared: declared) is not none
    writer.write_at(0, "changed")
    file_details.set_times("one/LICENSE", FileTime.from_seconds(1), FileTime.from_seconds(1))
    writer.close()
    expect found(declared: declared) is none
  }
}

test "a small file is read every time, since one in /proc changes without any new time" {
  with FileInfo = CoarseTimes { tick: 24h } {
    for contents in ["MIT", "BSD"] {
      io.open_to_write("one/LICENSE").write_at(0, contents)
      file_details.set_times("one/LICENSE", FileTime.from_seconds(1), FileTime.from_seconds(1))
      keep(contents)
      _ = tasks.sleep(3s)
      expect found() == contents.bytes
    }
  }
}
