// The layout of a Tracker up to format 3 (manifest.stet), and how it's converted as it's read.
part of attempts

// It has a chain for each step, even if that's just the beginning of the next one.
type TrackerV1 { live: List<Chain> = [], best: List<Mark> = [], obstacle: Obstacle? = none }
  claim every step, chain in @live { chain.size == step + 1 }

pub TrackerV1 is Bytes

// Keeps only the longest chain of each start. The best one may be among them, which does no harm.
fn TrackerV1.upgraded(take self) -> Tracker {
  TrackerV1 { live: chains, best, obstacle } = take self
  var live = chains
  live.reverse()
  live.dedup_by(chain => chain[0].id)
  live.reverse()
  Tracker { live, earlier_best: best, obstacle }
}
