// Looks at a store's files, and changes them behind its back.
import server/scenarios { main_host, read_file_bytes, remove_file, write_file }

// The manifest counts as file 0.
pub fn store_file(number: Int) -> Text {
  if number == 0 { "db/manifest" } else { "db/{number.zero_pad(8)}.blocks" }
}

pub fn contents_of(path: Str) -> List<u8> { read_file_bytes(path) else panic("there's no {path}") }

// Each of the file's blocks, with its header.
pub fn blocks_of(path: Str) -> List<List<u8>> {
  whole = contents_of(path)
  var found = List<List<u8>>(), start = 0
  while start < whole.size {
    end = start + 12 + Int(whole.load_le64(start))
    found.push(whole[start..end])
    start = end
  }

  found
}

// Every file in this folder, by its name there.
pub fn files_in(folder: Str) -> Map<Text, List<u8>> {
  main_host().edit_disk((edit disk) => {
    var files = Map<Text, List<u8>>()
    for path, contents in disk.files {
      if path.strip_prefix("{folder}/") is some(name) { files[name] = contents }
    }

    files
  })
}

pub fn replace_files(folder: Str, files: Map<Text, List<u8>>) {
  for name, _ in files_in(folder) { remove_file("{folder}/{name}") }
  for name, contents in files { write_file("{folder}/{name}", contents) }
}

// It replaces an empty folder.
pub fn move_folder(from: Path, to: Path) {
  main_host().edit_disk((edit disk) => {
    with Fs = edit disk { expect Fs.rename(:path(from), :path(to)) is :done }
  })
}
