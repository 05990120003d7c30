// Remembers the digests of files for the length of a run, so that a large one that many components
// share needn't be read for each of them.
import file_details
import io
import system { Disk, FileTime }

// One state of one file. A program can put `modified` back, but the system sets `changed`.
pub data Stamp { device: Int, inode: Int, size: Int, modified: FileTime, changed: FileTime }

pub locked port Digests = Memory { first_seen, remember, recall }

default Digests = Memory {}

pub type Memory { seen_at: Map<Stamp, MonotonicTime> = Map(), digests: Map<Stamp, Text> = Map() }

fn Memory.first_seen(edit self, stamp: Stamp, now: MonotonicTime) -> MonotonicTime {
  @seen_at.get_or_insert(stamp, now)
}

fn Memory.remember(edit self, stamp: Stamp, digest: Str) { @digests[stamp] = digest }

fn Memory.recall(self, stamp: Stamp) -> Text? { @digests.get(stamp) }

pub fn stamp_of(file: io.File) -> Stamp {
  found = file_details.metadata_of(file)
  Stamp {
    device: found.device,
    inode: found.inode,
    size: found.size,
    modified: found.modified,
    changed: found.changed,
  }
}

// Whether any change to the file from now on will give it another stamp.
pub fn is_settled(path: Path, stamp: Stamp) -> Bool {
  // Two changes in one tick of the disk's clock get the same time. That clock may be another
  // machine's, so the tick is counted on ours. Some disks only keep whole seconds, or even ones.
  longest_tick = if stamp.changed.subsecond_nanos == 0 { 2100ms } else { 100ms }
  now = Clock.monotonic()
  now - Digests.first_seen(stamp, now) >= longest_tick and not has_writer(path)
}

// A program that has the file open for writing can change it through a mapping, with no new time.
// Of another user's file, or one on a network disk, the system can't tell, and none is assumed.
fn has_writer(path: Path) -> Bool {
  :ok(real_path) = Disk.real_path(path) else return true
  is_open = io.is_open_for_writing(system.any_path(real_path)) catch _ { return true }
  is_open else false
}
