// Keeps numbers in different units apart, since units aren't converted. A story has one unit, and
// having no unit counts as one, but a plain 0 goes with any. README.md gives the rule.
import ./numeral { Numeral }

// Makes one unit of day and days, but not of m and ms.
fn singular(unit: Str) -> Str {
  if unit.char_count() > 3 { unit.trim_suffix("s") } else { unit }
}

fn is_plain_zero(cell: Str) -> Bool { numeral.plain_value(cell, has_decimal_comma: true) == 0.0 }

// Returns the unit of the number in a cell. That's empty for a plain number, and none for a plain
// 0.
pub fn unit_of(number: Numeral, cell: Str) -> Str? {
  if number.value == 0.0 and is_plain_zero(cell) { none } else { number.unit }
}

// A story's unit is that of its first reading that has one, by `unit_of`.
pub type StoryUnit { written: Text? = none }

pub fn StoryUnit.new() -> StoryUnit { StoryUnit {} }

// Takes the unit of the story's next reading.
pub fn StoryUnit.note(edit self, unit: Str?) {
  if @written is none { @written = unit }
}

// Says why a number in this unit can't be a reading, as in "in s, not ms", if it can't. Otherwise
// 1.2s would be told as lower than 900ms.
pub fn StoryUnit.refusal(self, unit: Str?) -> Text? {
  (some(usual), some(own)) = (@written, unit) else return none
  if singular(own) == singular(usual) { none } else { "in {say(own)}, not {say(usual)}" }
}

fn say(unit: Str) -> Str {
  if unit.is_empty() { "plain numbers" } else { unit }
}

// A story's unit, and its latest reading as that was written.
pub data Latest { unit: StoryUnit, cell: Text }

// Divides the positions of these readings into sets that can be compared, so that 900MB isn't
// called higher than 2GB. If that takes more than one, each goes by its story's unit. A story of
// only plain zeros then goes with any plain numbers, or else with the last unit.
pub fn comparable_sets(readings: [Latest]) -> List<List<Size>> {
  own = readings.map(each => each.unit.written.map(unit => copy singular(unit)))
  var units = List<Text>()
  for at, each in readings {
    if own[at] is some(unit) and not is_plain_zero(each.cell) { units.push_unique(unit) }
  }

  positions = List.filled_by(readings.size, at => Size(at))
  if units.size <= 1 { return [positions] }
  for_zeros = if units.has("") { "" } else { units[units.size - 1][..] }
  positions.group_by(at => copy (own[at] else for_zeros)).values()
}
