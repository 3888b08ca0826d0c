// Every file in a store is a series of blocks. A block is the size of its contents in 8 bytes,
// their CRC-32C in 4, and then the contents, which are one value.
import bytes { Anywhere, Bytes }
import crc
import io

const header_size = 12

pub data Damaged { file: Text }

// A file that was opened for one use, or that a reader keeps open throughout.
pub type Handle = own(io.File) | held(read io.File)

pub fn Handle.file(self) -> read io.File {
  match self {
    :own(file) => file
    :held(file) => file
  }
}

type Header { size: Size, checksum: u32 }

// Returns the block's checksum.
pub fn append<T: Bytes<Anywhere>>(edit out: List<u8>, value: T) -> ignorable u32 {
  contents = bytes.encode(value)
  checksum = crc.crc32c(0, contents)
  out.put_le64(u64(contents.size))
  out.put_le32(checksum)
  out.extend(contents)
  checksum
}

fn read_header(file: io.File, at: Size) -> Header {
  header = file.read_exact(at, header_size) else fail damaged(file)

  // A damaged size mustn't be allocated.
  size = Size.of(header.load_le64(0)) else fail damaged(file)
  if size > file.size() - at - header_size { fail damaged(file) }

  Header { size, checksum: header.load_le32(8) }
}

// Moves `at` past the block that's there, and returns the checksum in its header.
pub fn skip(file: io.File, edit at: Size) -> u32 {
  header = read_header(file, at)
  at += header_size + header.size
  header.checksum
}

// Reads the block at `at`, and moves `at` past it. Another block in its place would pass its own
// checksum, so whatever refers to a block also says which checksum is `expected`.
pub fn read<T: Bytes<Anywhere> + Owned>(file: io.File, edit at: Size, expected: u32? = none) -> T {
  header = read_header(file, at)
  if expected is some(checksum) and checksum != header.checksum { fail damaged(file) }

  contents = file.read_exact(at + header_size, header.size) else fail damaged(file)
  if crc.crc32c(0, contents) != header.checksum { fail damaged(file) }

  at += header_size + header.size
  bytes.try_decode<T>(contents) else fail damaged(file)
}

pub fn read_at<T: Bytes<Anywhere> + Owned>(file: io.File, start: Size, expected: u32?) -> T {
  var at = start
  read<T>(file, edit at, expected)
}

pub fn damaged(file: io.File) -> Damaged { Damaged { file: "{file.name}" } }
