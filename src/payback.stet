// Finds when a change starts to save money, after what's paid up front in exit charges and setup
// fees.
import ./money { Amount, Money, TooLarge }

// The cents saved by the end of a month, where the first month is 0.
pub spec fn saved_by(month: Int, up_front: Amount, savings: [Money]) -> Int {
  require month >= 0 and savings.size > 0

  listed = min(month + 1, savings.size)
  repeated = (month + 1 - listed) * savings[savings.size - 1].units
  savings[..listed].sum(saving => saving.units) + repeated - up_front.units
}

// Returns the first month, counted from 0, from which the total saved stays above zero. `savings`
// says how much lower each month's bill is, and its last item goes on forever.
pub fn first_month_ahead(up_front: Amount, savings: [Money]) -> Int? {
  require savings.size > 0

  claim if succeeds and result is some(first) {
    first >= 0 and every month: Int {
      if month >= first { saved_by(month, up_front, savings) > 0 }
    }
  }

  claim if succeeds and result is some(first) and first > 0 {
    saved_by(first - 1, up_front, savings) <= 0
  }

  // Once the saving is steady, the total can only get ahead once.
  claim if succeeds and result is some(first) {
    every month in savings.size - 1..first { saved_by(month, up_front, savings) <= 0 }
  }

  // There's no such month only if the total falls forever, or stands still without being ahead.
  claim if succeeds and result is none {
    savings[savings.size - 1] < 0
      or (savings[savings.size - 1] == 0 and saved_by(savings.size - 1, up_front, savings) <= 0)
  }

  var saved: Money = -up_front, first_ahead = 0
  for at, saving in savings {
    invariant saved.units == savings[..at].sum(each => each.units) - up_front.units
    invariant every month in first_ahead..at { saved_by(month, up_front, savings) > 0 }

    saved = money.add(saved, saving)
    if saved <= 0 { first_ahead = at + 1 }
  }

  steady = savings[savings.size - 1]
  if saved > 0 and steady >= 0 { return first_ahead }
  if steady <= 0 { return none }

  still_behind = -i128(saved.units) / steady.units
  some(Int.of(still_behind + savings.size) else fail TooLarge {})
}
