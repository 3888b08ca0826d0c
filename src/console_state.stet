// What a store knows of one console: its clock, and the batches that it could be sent again.
import ./event { Name }

pub data ConsoleState {
  name: Name,
  clock: Moment,  // It has no more events to come before this time.
  // retry.stet explains the rest.
  receipts: List<[u8; 32]> = [],
  are_receipts_sealed: Bool = false,
  receipts_from: Size = 0,
}

pub fn ConsoleState.has_receipt(self, digest: [u8; 32]) -> Bool {
  not @are_receipts_sealed and @receipts.has(digest)
}

pub fn ConsoleState.record_event(edit self, time: Moment) {
  proved require time >= @clock
  claim @clock == time

  if time > @clock or @are_receipts_sealed {
    @clock = time
    @receipts.clear()
    @are_receipts_sealed = false
    @receipts_from = 0
  }
}

pub fn ConsoleState.seal(edit self, until: Moment) {
  // A seal never moves a clock back.
  claim @clock == max(old @clock, until)

  if until > @clock {
    @clock = until
    @are_receipts_sealed = true
  }
}

pub fn ConsoleState.unseal(edit self, last_event: Moment, next_id: Size) {
  @clock = last_event
  @are_receipts_sealed = false
  if @receipts.is_empty() { @receipts_from = next_id }
}

pub spec fn no_clock_goes_back(before: [ConsoleState], now: [ConsoleState]) -> Bool {
  before.size <= now.size and every n, console in before { now[n].clock >= console.clock }
}
