// Fetches the start of a batch's next profile into the cache, while this one is being read.

import ./column { Column }
import ./profile { Level, Refusal }

// The `upcoming` levels are fetched in two halves, since asking for all of them at once would stall
// the processor.
pub inline fn column_of(levels: [Level], upcoming: [Level]) -> Column fails Refusal {
  claim same as Column.new

  half = min(upcoming.size, most_to_fetch) / 2
  fetch(upcoming[..half])
  column = Column.new(levels)
  fetch(upcoming[half..2 * half])
  column
}

// The processor fetches the rest of a longer profile by itself.
const most_to_fetch = 256

// Every third level is enough to touch each line of the cache.
fn fetch(levels: [Level]) {
  for at in 0..levels.size by 3 { levels.prefetch(at) }
}
