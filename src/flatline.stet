// Tells when a steady value that kept changing has stuck at one number. README.md gives the rule.
//
// That may be a small step beside its noise, or none at all, so no line through the values shows
// it.
import ./scale { Scale }
import ./steady

// How many equal values make a flatline.
pub const length = 16

// A value is lively if it changed at half or more of this many readings.
const lookback = 40

// Counts the latest values, from `from` on, that differ from the one before them.
fn count_changes(values: [F64], from: Size) -> Int {
  var changes = 0
  for at in max(values.size - lookback, max(from, 1))..values.size {
    if values[at] != values[at - 1] { changes += 1 }
  }

  changes
}

// A value that's mostly one number, but for its last digit, often stays there by chance.
fn is_mostly_at(plateau: [F64], usual: F64, by: Scale) -> Bool {
  2 * plateau.count(value => value == usual) > plateau.size
    and plateau.all(value => by.is_rounding(value, usual))
}

// Returns whether it's news to stick at a number after these values, which are a plateau from
// `first` on. A short plateau has to be lively by itself too, and not just follow a slope.
pub fn is_news(stuck_at: F64, values: [F64], first: Size, by: Scale) -> Bool {
  if values.size - first < length { return false }
  plateau = values[first..].last_items(lookback)
  2 * count_changes(values, 0) >= lookback
    and 2 * count_changes(values, first) >= plateau.size
    and not steady.is_narrow(plateau, by)
    and not is_mostly_at(plateau, stuck_at, by)
}
