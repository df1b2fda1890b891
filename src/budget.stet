// Limits the work of one quote's search, so that a catalog that's too hard is refused in seconds.
//
// It counts steps and not time, so the same input always ends the same way. The search can't see
// how many are left, so having more of them can't change what it finds.

// How many times the usual work a quote may take.
pub type Effort = Int where 1 <= it <= 1000

// Each part of the search spends steps by the sizes of the lists that it goes through. Its weights
// were fitted to measured times, so that a step takes about a nanosecond whichever part is busy.
pub const steps_per_effort = 4_000_000_000

pub data TooManyBundles {}

pub TooManyBundles is Shown {
  fn text(self) -> Text { "too many bundles compete to find the best grouping" }
}

// It's unique, since steps that were spent from a copy wouldn't count.
pub unique type Budget { steps_left: Int }

pub fn Budget.new(effort: Effort) -> Budget { Budget { steps_left: effort * steps_per_effort } }

pub fn Budget.spend(edit self, steps: Int) {
  if steps > @steps_left { fail TooManyBundles {} }
  @steps_left -= steps
}
