// A query's finished sessions, in a file that only grows. A block's own checksum can't tell that
// it's in the wrong place, so the manifest keeps a checksum of all the blocks' checksums, in order.
import crc
import io
import ./blocks { Handle }
import ./manifest { SavedQuery }
import ./sessions { Session }
import ./store { Store }

pub type SessionLog {
  handle: Handle,
  pub readonly size: Size,
  pub readonly checksum: u32,
  pub readonly appended: ProofOnly<List<Session>> = proof_only([]),  // since it was opened
}

pub fn open_to_read(store: Store, saved: SavedQuery) -> SessionLog {
  verified(store.open_file(saved.log_file), saved)
}

// Reads all of a query's log to look for damage, unless the query has been dropped meanwhile.
pub fn check(store: Store, saved: SavedQuery) {
  handle = store.open_unless_removed(saved.log_file) else return
  verified(handle, saved).each_session(_ => {})
}

pub fn open_to_append(store: Store, saved: SavedQuery) -> SessionLog {
  from store

  claim before io.File.resize(_, size) { size == saved.log_size }
  claim if succeeds { result.size == saved.log_size and result.appended.is_empty() }

  log = verified(store.open_file_to_write(saved.log_file), saved)
  log.handle.file().resize(log.size)  // A run that didn't commit may have written more.
  log
}

// This comes first so that no wrong session is ever printed. Given the manifest's checksum, it
// reads only the blocks' headers.
fn verified(take handle: Handle, saved: SavedQuery) -> SessionLog {
  from handle

  file = handle.file()
  var size: Size = 0, checksum: u32 = 0
  while size < saved.log_size { checksum = chained(checksum, blocks.skip(file, edit size)) }

  if size != saved.log_size or checksum != (saved.log_checksum else checksum) {
    fail blocks.damaged(file)
  }

  log = SessionLog { handle, size, checksum }
  if saved.log_checksum is none { log.check_order() }
  log
}

// Without the manifest's checksum, a repeated block still shows, since each console's sessions are
// saved in the order they began.
fn SessionLog.check_order(self) {
  var latest = Map<Size, Size>()
  @each_session(session => {
    if latest.get(session.console) is some(id) and session.first.id <= id {
      fail blocks.damaged(@handle.file())
    }

    latest[session.console] = session.first.id
  })
}

fn chained(earlier: u32, block: u32) -> u32 { crc.crc32c(earlier, block.le_bytes()) }

pub fn SessionLog.append(edit self, sessions: List<Session>) {
  claim if succeeds { @appended == old @appended + sessions }
  claim if succeeds and not sessions.is_empty() {
    any blocks.append<List<Session>>(block, value) returned _ {
      value == sessions
        and io.File.write_at(_, _, block) returned _
        and @size == old @size + block.size
    }
  }

  // A session that's saved is never written over.
  claim before io.File.write_at(_, at, _) { at == old @size }
  claim @size >= old @size
  claim every io.File.write_at(_, at, block) returned _ { at + block.size <= @size }

  if sessions.is_empty() { return }

  var block = List<u8>()
  checksum = blocks.append(edit block, sessions)
  @handle.file().write_at(@size, block)
  @size += block.size
  @checksum = chained(@checksum, checksum)
  @appended = proof_only(@appended + sessions)
}

pub fn SessionLog.sync(self) { @handle.file().sync() }

pub fn SessionLog.each_session<E>(self, visit: fn(Session) fails E) {
  var at: Size = 0
  while at < @size {
    for session in blocks.read<List<Session>>(@handle.file(), edit at) { visit(session) }
  }
}
