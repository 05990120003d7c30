// The folder of kept notices. Each is in a file that's named by its key, and that holds a line with
// a checksum and then the notice.
import codec
import file_details
import io
import json { Json }
import sha256 { Sha256 }
import system
import tasks
import ./file_digests { chunk_size, digest_file, was_read }
import ./manifest { Component }

// The components' paths are absolute, or start from `base`.
pub type Cache { pub readonly folder: Path, pub readonly base: Text }

// All that a notice is known to depend on. `digests` are of the script, and then of each input.
data State is Json { name: Text, declared: Component, digests: List<Text> }

// Two states can only share a key if SHA-256 gives two texts the same digest.
claim every a: State, b: State {
  if json.encode(a) == json.encode(b) { json.try_decode<State>(json.encode(a)) == a and a == b }
}

// The digest of a State.
type Key = Text

pub type Lookup = hit(List<u8>) | miss(Miss)

// A component that has no notice to reuse, and how it was before its script ran.
pub type Miss { pub readonly name: Text, declared: Component, cache: Cache, before: Reading }

type Reading = key(Key) | unreadable(Text)

// This is 64 hex digits and a newline.
const checksum_size = 65

pub fn Cache.open(folder: Path, base: Str) -> Cache {
  io.make_folders(folder, durable: false)
  Cache { folder, base }
}

pub fn can_keep(declared: Component) -> Bool {
  declared.version is not none or not declared.inputs.is_empty()
}

pub fn Cache.look_up(self, name: Str, declared: Component, max_bytes: Int) -> Lookup {
  claim never uses files except [files.read]

  // A hit is the entry for this component as it is now, and a miss remembers how that is.
  claim if result is :hit(notice) {
    notice.size <= max_bytes
      and last Cache.current_key(cache, of, as_declared) returned key
      and identical(cache, self)
      and of == name
      and as_declared == declared
      and last Cache.read_entry(_, wanted, _) returned some(found)
      and wanted == key
      and found == notice
  }

  claim if result is :miss(miss) {
    miss.name == name
      and miss.declared == declared
      and identical(miss.cache, self)
      and if miss.before is :key(key) { Cache.current_key(self, name, declared) returned key }
  }

  key = @current_key(name, declared) catch e {
    return :miss(Miss { name, declared, cache: self, before: :unreadable(e.unquoted()) })
  }

  // An entry that can't be read counts as absent, whatever the reason.
  notice = @read_entry(key, max_bytes) catch _ { none }
  if take notice is some(bytes) {
    :hit(bytes)
  } else {
    :miss(Miss { name, declared, cache: self, before: :key(key) })
  }
}

// `notice` is what the component's script printed. Returns why it wasn't kept, if it wasn't.
pub fn Miss.keep(self, notice: [u8]) -> Text? {
  // It's only kept under the key from before the script, and only if that's still the key.
  claim before Cache.write_entry(_, key, bytes) {
    @before == :key(key)
      and bytes == notice
      and last Cache.current_key(@cache, @name, @declared) returned now
      and now == key
  }

  claim never uses files except [files.read, Cache.write_entry]
  claim if result is none { Cache.write_entry returned _ }

  key = match @before {
    :key(before) => before
    :unreadable(reason) => return reason
  }

  now = @cache.current_key(@name, @declared) catch e { return e.unquoted() }
  if now != key { return "its script or an input changed while the script ran" }
  @cache.write_entry(key, notice) catch e { return e.unquoted() }
  none
}

fn Cache.current_key(self, name: Str, declared: Component) -> Key {
  claim if succeeds {
    any digests: List<Text> {
      digests.size == 1 + declared.inputs.size
        and is_digest_of(digests[0], declared.script, @base)
        and every index, input in declared.inputs { is_digest_of(digests[1 + index], input, @base) }
        and result == codec.hex(sha256.sha256(json.encode(State { name, declared, digests })))
    }
  }

  var digests = List<Text>()
  files = [declared.script] + declared.inputs
  for index, written in files {
    invariant digests.size == index
    invariant every done in 0..index { is_digest_of(digests[done], files[done], @base) }

    path = system.any_path(manifest.locate(written, @base))
    digests.push(digest_file(path))
  }

  codec.hex(sha256.sha256(json.encode(State { name, declared, digests })))
}

spec fn is_digest_of(digest: Str, written: Str, base: Str) -> Bool {
  any digest_file(path) returned got {
    path == system.any_path(manifest.locate(written, base)) and got == digest
  }
}

fn Cache.read_entry(self, key: Key, max_bytes: Int) -> List<u8>? {
  // Whatever the file holds, a notice only comes from an entry that's whole, and is for this key.
  claim every contents: List<u8> {
    if succeeds and result is some(notice) and was_read(@entry_path(key), contents) {
      contents == entry_bytes(key, notice)
    }
  }

  claim if succeeds and result is some(notice) { notice.size <= max_bytes }

  file = file_details.open_regular_file(@entry_path(key))
  size = file.size()
  if size < checksum_size or size - checksum_size > max_bytes { return none }

  checksum = try file.read_exact(0, checksum_size)
  notice = try file.read_exact(checksum_size, size - checksum_size)
  if checksum == checksum_line(key, notice).bytes { notice } else { none }
}

// This doesn't use `io.save`, whose rename holds up every task on a slow disk, and which won't
// replace all that may be in the way. An entry that's half written, or half lost in a power cut,
// fails its checksum.
fn Cache.write_entry(self, key: Key, notice: [u8]) {
  claim before io.File.add(_, bytes) {
    if io.File.add called { bytes == notice } else { bytes == checksum_of(key, notice) }
  }

  claim io.File.add.calls.size <= 2

  path = @entry_path(key)
  checksum = checksum_line(key, notice)
  file = create_afresh(path)
  {
    file.add(checksum)
    file.add(notice)
    file.close()
  } catch e {
    // If the disk is full, the bundles' files may need the room.
    io.remove(path, durable: false) catch _ {}
    fail e
  }
}

// Two runs never write to the same file, since each makes its own. The later one gets the name.
fn create_afresh(path: Path) -> io.File {
  loop {
    io.remove_tree(path, durable: false)
    return io.create_new(path, replacing: path) catch io.Error { reason: :exists, .. } { continue }
  }
}

fn Cache.entry_path(self, key: Key) -> Path { "{@folder}/{key}" }

// It covers the key too, so that an entry is no good under another's name.
fn checksum_line(key: Key, notice: [u8]) -> Text {
  claim result.bytes == checksum_of(key, notice)

  var hash = Sha256.new(), position = 0
  hash.add(key)
  while position < notice.size {
    invariant 0 <= position <= notice.size and hash.has_input(key.bytes + notice[..position])

    end = min(position + chunk_size, notice.size)
    hash.add(notice[position..end])
    position = end
    _ = tasks.yield_now()
  }

  "{codec.hex(hash.digest())}\n"
}

spec fn checksum_of(key: Str, notice: [u8]) -> [u8] {
  codec.hex_of(sha256.sha256_of(key.bytes + notice)) + "\n".bytes
}

spec fn entry_bytes(key: Str, notice: [u8]) -> [u8] { checksum_of(key, notice) + notice }
