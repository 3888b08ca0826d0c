// Room on a store's disk for a command's own use. It's no part of the store, so it needs no lock.
import io

const prefix = ".scratch-"

// Makes a file that has no name.
pub fn create(folder: io.Folder) -> io.File {
  name = "{prefix}{Random.below(1 << 62)}"
  file = folder.create_new(name, replacing: none, mode: 0o600)
  folder.remove(name, durable: false)
  file
}

// A command that's killed in `create` leaves an empty file. A live one doesn't need the name.
pub fn remove_leftovers(folder: io.Folder) {
  for name in folder.list_names() {
    if name.starts_with(prefix) { folder.remove(name, durable: false) }
  }
}
