// How a reader does without the lock. Nothing that a manifest names is ever written over. It can
// only be removed, and a file that's open can still be read after that. So a reader begins by
// opening the files that it needs and that a writer could remove.
part of store

// The store as it is now. Its events, and this query's sessions, can be read whatever is written
// later.
pub fn open_to_read(folder: io.Folder, query: Name? = none) -> Store {
  loop {
    var store = Store { folder, manifest: read_manifest(folder) }

    // Each of these segments is at least twice the next, so they're few.
    var files = store.manifest.mergeable_segments(added_weight: 1).map(summary => summary.file)
    if query is some(name) { files.push(store.manifest.query(name).log_file) }

    // If a writer got to one first, there's a newer manifest to begin again with.
    if files.all(number => store.hold(number)) { return store }
  }
}

// Returns false if it has been removed. One that's simply lost is reported if it's ever needed.
fn Store.hold(edit self, number: Size) -> Bool {
  @held[number] = @folder.open(file_name(number)) catch io.Error { reason: :missing, .. } {
    return not @has_removed(number)
  }

  true
}

// For a reader that goes through more files than it could hold open, such as every query's log.
pub fn Store.open_unless_removed(self, number: Size) -> Handle? {
  @open_file(number) catch io.Error(error) {
    if error.reason is :missing and @has_removed(number) { return none }
    fail error
  }
}

// Whether a writer has given this file up since the store was opened.
fn Store.has_removed(self, number: Size) -> Bool { not read_manifest(@folder).files().has(number) }
