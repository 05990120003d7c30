// The digests of files. A large file's is remembered for the length of a run, so that one that many
// components share needn't be read for each of them.
import codec
import file_details
import io
import sha256 { Sha256 }
import system { Disk, FileTime }

// A file of up to this size is read every time, which is a rule in NOTES.md. That costs little, and
// those in /proc change with no new stamp.
const max_always_read = 64 << 10

// How much is hashed at a time, before other tasks get a turn. It only affects speed.
pub const chunk_size = 1 << 16

// One state of one file. A program can put `modified` back, but the system sets `changed`.
pub data Stamp { device: Int, inode: Int, size: Int, modified: FileTime, changed: FileTime }

pub locked port Digests = Memory { first_seen, remember, recall }

default Digests = Memory {}

pub type Memory { seen_at: Map<Stamp, MonotonicTime> = Map(), digests: Map<Stamp, Text> = Map() }

fn Memory.first_seen(edit self, stamp: Stamp, now: MonotonicTime) -> MonotonicTime {
  @seen_at.get_or_insert(stamp, now)
}

fn Memory.remember(edit self, stamp: Stamp, digest: Str) { @digests[stamp] = digest }

fn Memory.recall(self, stamp: Stamp) -> Text? { @digests.get(stamp) }

// Whether every read of the file that was opened at this path has agreed with `contents`.
pub spec fn was_read(path: Path, contents: [u8]) -> Bool {
  every file_details.open_regular_file(opened) returned file {
    opened != path or io.holds(file.name, contents)
  }
}

// Whether the file that was opened at this path was seen to have this stamp.
spec fn has_stamp(path: Path, stamp: Stamp) -> Bool {
  any file_details.open_regular_file(opened) returned file {
    opened == path and any stamp_of(of) returned found { of.name == file.name and found == stamp }
  }
}

spec fn was_recalled(path: Path, digest: Str) -> Bool {
  last Digests.recall(stamp) returned some(known) and known == digest and has_stamp(path, stamp)
}

// Only a regular file is opened, since a device may never end, and a pipe's bytes are for the
// script.
pub fn digest_file(path: Path) -> Text {
  claim never uses files except [files.read]

  // It's the digest of the file's bytes, or the one that's remembered for the file as it is now.
  claim every contents: List<u8> {
    if succeeds and was_read(path, contents) {
      result == codec.hex_of(sha256.sha256_of(contents)) or was_recalled(path, result)
    }
  }

  // A digest is only remembered for the stamp that its file had, and that had settled, when the
  // reading began.
  claim before is_settled(_, _) { hash_file never called }
  claim before Digests.remember(stamp, digest) {
    has_stamp(path, stamp)
      and last is_settled(path, stamp) returned true
      and every contents: List<u8> {
        if was_read(path, contents) { digest == codec.hex_of(sha256.sha256_of(contents)) }
      }
  }

  file = file_details.open_regular_file(path)
  stamp = stamp_of(file)
  if Digests.recall(stamp) is some(digest) { return digest }

  will_last = stamp.size > max_always_read and is_settled(path, stamp)
  digest = hash_file(file)
  if will_last { Digests.remember(stamp, digest) }
  digest
}

fn stamp_of(file: io.File) -> Stamp {
  found = file_details.metadata_of(file)
  Stamp {
    device: found.device,
    inode: found.inode,
    size: found.size,
    modified: found.modified,
    changed: found.changed,
  }
}

// Whether any change to the file from now on will give it another stamp.
fn is_settled(path: Path, stamp: Stamp) -> Bool {
  // Two changes in one tick of the disk's clock get the same time. That clock may be another
  // machine's, so the tick is counted on ours. Some disks only keep whole seconds, or even ones.
  longest_tick = if stamp.changed.subsecond_nanos == 0 { 2100ms } else { 100ms }
  now = Clock.monotonic()
  now - Digests.first_seen(stamp, now) >= longest_tick and not has_writer(path)
}

// A program that has the file open for writing can change it through a mapping, with no new time.
// Of another user's file, or one on a network disk, the system can't tell, and none is assumed.
fn has_writer(path: Path) -> Bool {
  :ok(real_path) = Disk.real_path(path) else return true
  is_open = io.is_open_for_writing(system.any_path(real_path)) catch _ { return true }
  is_open else false
}

fn hash_file(file: io.File) -> Text {
  claim never uses files except [files.read]
  claim every contents: List<u8> {
    if succeeds and io.holds(file.name, contents) {
      result == codec.hex_of(sha256.sha256_of(contents))
    }
  }

  var hash = Sha256.new(), buffer = List.filled(chunk_size, u8(0)), position = 0
  spec var hashed: [u8] = []
  loop {
    invariant buffer.size == chunk_size and position == hashed.size
    invariant every contents: List<u8> {
      if io.holds(file.name, contents) {
        position <= contents.size and hashed == contents[..position] and hash.has_input(hashed)
      }
    }

    count = file.read_at(position, edit buffer)
    if count == 0 { break }
    hash.add(buffer[..count])

    spec hashed = hashed + buffer[..count]
    position += count
  }

  prove if hash.has_input(hashed) { hash.digest_spec() == sha256.sha256_of(hashed) }

  codec.hex(hash.digest())
}
