// The folder of kept notices. Each is in a file that's named by its key, and that holds a line with
// a checksum and then the notice.
import codec
import file_details
import io
import json { Json }
import sha256 { Sha256 }
import system
import tasks
import ./manifest { Component }

// The components' paths are absolute, or start from `base`.
pub type Cache { folder: Path, base: Text }

// All that a notice is known to depend on. `digests` are of the script, and then of each input.
data State is Json { name: Text, declared: Component, digests: List<Text> }

// The digest of a State.
type Key = Text

pub type Lookup = hit(List<u8>) | miss(Miss)

// A component that has no notice to reuse, and how it was before its script ran.
pub type Miss { pub readonly name: Text, declared: Component, cache: Cache, before: Reading }

type Reading = key(Key) | unreadable(Text)

// This is 64 hex digits and a newline.
const checksum_size = 65

// Hashing this much takes a few milliseconds at most, and then other tasks get a turn.
const chunk_size = 1 << 20

pub fn Cache.open(folder: Path, base: Str) -> Cache {
  io.make_folders(folder, durable: false)
  Cache { folder, base }
}

pub fn can_keep(declared: Component) -> Bool {
  declared.version is not none or not declared.inputs.is_empty()
}

pub fn Cache.look_up(self, name: Str, declared: Component, max_bytes: Int) -> Lookup {
  key = @current_key(name, declared) catch e {
    return :miss(Miss { name, declared, cache: self, before: :unreadable(e.unquoted()) })
  }

  // An entry that can't be read counts as absent, whatever the reason.
  notice = @read_entry(key, max_bytes) catch _ { none }
  if take notice is some(bytes) {
    :hit(bytes)
  } else {
    :miss(Miss { name, declared, cache: self, before: :key(key) })
  }
}

// `notice` is what the component's script printed. Returns why it wasn't kept, if it wasn't.
pub fn Miss.keep(self, notice: [u8]) -> Text? {
  key = match @before {
    :key(before) => before
    :unreadable(reason) => return reason
  }

  now = @cache.current_key(@name, @declared) catch e { return e.unquoted() }
  if now != key { return "its script or an input changed while the script ran" }
  @cache.write_entry(key, notice) catch e { return e.unquoted() }
  none
}

fn Cache.current_key(self, name: Str, declared: Component) -> Key {
  var digests = List<Text>()
  for written in [declared.script] + declared.inputs {
    path = system.any_path(manifest.locate(written, @base))
    digests.push(digest_file(path))
  }

  codec.hex(sha256.sha256(json.encode(State { name, declared, digests })))
}

// Only a regular file is opened, since a device may never end, and a pipe's bytes are for the
// script.
fn digest_file(path: Path) -> Text {
  var hash = Sha256.new()
  file_details.open_regular_file(path).read_with(chunk => hash.add(chunk))
  codec.hex(hash.digest())
}

fn Cache.read_entry(self, key: Key, max_bytes: Int) -> List<u8>? {
  file = file_details.open_regular_file(@entry_path(key))
  size = file.size()
  if size < checksum_size or size - checksum_size > max_bytes { return none }

  checksum = try file.read_exact(0, checksum_size)
  notice = try file.read_exact(checksum_size, size - checksum_size)
  if checksum == checksum_line(key, notice).bytes { notice } else { none }
}

// This doesn't use `io.save`, whose rename holds up every task on a slow disk, and which won't
// replace all that may be in the way. An entry that's half written, or half lost in a power cut,
// fails its checksum.
fn Cache.write_entry(self, key: Key, notice: [u8]) {
  path = @entry_path(key)
  checksum = checksum_line(key, notice)
  file = create_afresh(path)
  {
    file.add(checksum)
    file.add(notice)
    file.close()
  } catch e {
    // If the disk is full, the bundles' files may need the room.
    io.remove(path, durable: false) catch _ {}
    fail e
  }
}

// Two runs never write to the same file, since each makes its own. The later one gets the name.
fn create_afresh(path: Path) -> io.File {
  loop {
    io.remove_tree(path, durable: false)
    return io.create_new(path, replacing: path) catch io.Error { reason: :exists, .. } { continue }
  }
}

fn Cache.entry_path(self, key: Key) -> Path { "{@folder}/{key}" }

// It covers the key too, so that an entry is no good under another's name.
fn checksum_line(key: Key, notice: [u8]) -> Text {
  var hash = Sha256.new()
  hash.add(key)
  for chunk in notice.chunks(chunk_size) {
    hash.add(chunk)
    _ = tasks.yield_now()
  }

  "{codec.hex(hash.digest())}\n"
}
