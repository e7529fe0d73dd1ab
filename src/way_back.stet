// Finds where a value came back from a step, if no jump or line showed that. README.md gives the
// rule.
//
// A move isn't taken for a jump if it carries on the way of the one before it, or is only part of
// the way back from a spike. And a few moves make no line. So a value can come home unseen.
import ./scale { Scale }
import ./steady

// It's back once it has rested for this many values.
const lasting = 4

// A way back of more values than this is left to the lines.
const longest_way = 8

// How many of the latest values have a say.
const lookback = 40

// Returns where the values came to rest at `home`, or past it, if they have. They begin away from
// it.
pub fn find(values: [F64], home: F64, by: Scale) -> Size? {
  (away, recent, latest) = (values[0], values.last_items(lookback), values.last_items(lasting))
  leeway = min((away - home).abs() / 3.0, 4.0 * by.noise)
  rest = latest.sum() / F64(latest.size)
  if not latest.all(value => is_back(value, home, away) and (value - rest).abs() <= leeway) {
    return none
  }

  first = 1 + (try recent.find_last_where(value => (value - rest).abs() > leeway))
  if by.is_rounding(recent[first - 1], recent[first]) { return none }

  // If they were often that far back before, it's only their noise, or a slow drift.
  (earlier, way) = (recent[..max(first - longest_way, 0)], recent[..first].last_items(longest_way))
  is_new = earlier.count(value => is_back(value, home, away)) <= steady.most_strays
    and not way.all(value => is_back(value, home, away))
  if is_new { values.size - recent.size + first } else { none }
}

// Returns whether a value is two thirds of the way home, or more.
fn is_back(value: F64, home: F64, away: F64) -> Bool { (value - home) / (away - home) <= 1.0 / 3.0 }
