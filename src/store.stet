// A store is a folder with a manifest, and numbered files that the manifest names. A command first
// writes and syncs what it's adding, where nothing refers to it yet, and then replaces the
// manifest. So each command takes effect whole or not at all, and there's nothing to repair after a
// crash. The folder stays open throughout a command, since its name may come to mean another store.
//
// Writers take turns by a lock. Readers take none, and store_reading.stet says how.
part store_reading

import file_trees
import io
import ./blocks { Handle }
import ./event { Name }
import ./manifest { Manifest }
import ./refusal { Refused }
import ./scratch
import ./segment { Row, Segment, Summary }

// A store as of one manifest.
pub type Store {
  folder: read io.Folder,
  pub manifest: Manifest,
  held: Map<Size, io.File> = Map(),  // what a reader has opened before a writer can remove it
}

// Leaves a store that's already there as it is, so that it's safe to run again.
pub fn create(folder: io.Folder, segment_size: Size) {
  _lock = folder.lock()
  if folder.exists("manifest") { return save_manifest(folder, read_manifest(folder)) }

  // A store removes numbered files that it doesn't know, so it mustn't adopt anyone else's.
  if not folder.list_names().all(name => file_trees.is_unfinished(name)) {
    fail Refused { reason: "the folder isn't empty, and has no store's manifest" }
  }

  save_manifest(folder, Manifest { segment_size })
}

// Opens the folder of a store that exists.
pub fn find(path: Path, may_edit: Bool) -> io.Folder {
  no_store = Refused { reason: "there's no store in that folder; `init` makes one" }
  folder = {
    if may_edit { io.Folder.open_to_edit(path) } else { io.Folder.open_to_read(path) }
  } catch io.Error { reason: :missing | :not_folder, .. } {
    fail no_store
  }

  if not folder.exists("manifest") { fail no_store }

  folder
}

// Lets `work` change the store, and commits that unless it fails.
pub fn change<R: Owned, E>(folder: io.Folder, work: fn(edit Store) -> R fails E) -> R {
  // Other writers are waiting for the lock, so this mustn't wait for its output to be read.
  claim never uses Stdout

  _lock = folder.lock()
  var store = Store { folder, manifest: read_manifest(folder) }
  store.check_manifest_fits()
  scratch.remove_leftovers(folder)

  first_new = store.manifest.next_file
  store.remove_files(number => number >= first_new)
  answer = work(edit store) catch failure {
    // The first failure is the one to report, and the next command removes whatever this can't.
    store.remove_files(number => number >= first_new) catch _ {}
    fail failure
  }

  // The manifest is saved even if it's the same, since the last command may have been killed before
  // it was durable. Until it is, a power cut can bring back an older one, which needs its files.
  save_manifest(folder, store.manifest)
  named = store.manifest.files()
  store.remove_files(number => not named.has(number))
  answer
}

// A copy on which to try a change. The files that it writes are removed when the command ends,
// unless the store takes the draft's manifest as its own.
pub fn Store.draft(self) -> Store { Store { folder: @folder, manifest: @manifest } }

fn read_manifest(folder: io.Folder) -> Manifest {
  blocks.read_at<Manifest>(folder.open("manifest"), 0, expected: none)
}

fn save_manifest(folder: io.Folder, manifest: Manifest) {
  var contents = List<u8>()
  blocks.append(edit contents, manifest)
  folder.save("manifest", contents)
}

// A crash can leave files that the manifest doesn't name, but never loses one that it does. With
// both, the manifest may be an older one, and those files the only copy of the events.
fn Store.check_manifest_fits(self) {
  named = @manifest.files()
  present = @list_files()
  if not named.has_all(present) and named.difference(present).keys().first() is some(missing) {
    fail @folder.error(file_name(missing), :missing)
  }
}

fn Store.list_files(self) -> Set<Size> {
  Set.of(@folder.list_names().filter_map(name => file_number(name)))
}

fn Store.remove_files(self, is_garbage: fn(Size) -> Bool) {
  for number in @list_files() {
    if is_garbage(number) { @folder.remove(file_name(number), durable: false) }
  }
}

fn file_name(number: Size) -> Text { "{number.zero_pad(8)}.blocks" }

fn file_number(name: Str) -> Size? {
  number = try Size.of(try name.trim_suffix(".blocks").to_int())
  if name == file_name(number) { number } else { none }
}

pub fn Store.open_file(self, number: Size) -> Handle {
  if @held.get(number) is some(file) { :held(file) } else { :own(@folder.open(file_name(number))) }
}

pub fn Store.open_file_to_write(self, number: Size) -> Handle {
  :own(@folder.open_to_write(file_name(number), create: false))
}

// Writes these events after all the others.
pub fn Store.add_segment(edit self, rows: [Row]) {
  (contents, summary) = segment.encode(rows, @manifest.next_file, first_id: @manifest.event_count())
  _ = @add_file(contents)
  @manifest.segments.push(summary)
}

// Writes the next numbered file durably, and returns its number.
pub fn Store.add_file(edit self, contents: [u8]) -> Size {
  number = @manifest.next_file
  file = @folder.open_to_write(file_name(number))
  file.write_at(0, contents)
  file.sync()

  @manifest.next_file += 1
  number
}

pub fn Store.segment(self, summary: Summary) -> Segment {
  Segment.open(@open_file(summary.file), summary)
}
