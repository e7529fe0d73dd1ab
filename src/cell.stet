// Splits a line into its cells, and tells what a cell holds.
import csv
import ./numeral { Numeral }
import ./stamp

// The likeliest comes first.
pub const separators: List<csv.Separator> = ['\t', ';', ',', '|']

// Cells that mean "no reading this time", and aren't mistakes.
const gaps: List<Text> = ["", "-", "na", "n/a", "nan", "null", "none"]

// A mark between quotes counts only if there's none outside them.
pub fn guess_separator(line: Str) -> csv.Separator? {
  var unquoted = ""
  for at, part in line.split('"').list() {
    if at % 2 == 0 { unquoted.add(part) }
  }

  (separators.first_where(each => unquoted.has(each))
    else separators.first_where(each => line.has(each))).map(each => each)
}

// Quotes stay, but for those around a lone word, such as "1,200".
fn split_at_spaces(line: Str) -> List<Text> {
  words = line.words().map(word => copy word)
  if words is [word] and word.strip_prefix("\"")?.strip_suffix("\"") is some(inside) {
    return [inside]
  }

  words
}

// Returns none if the line's quotes don't pair up.
pub fn split(line: Str, separator: csv.Separator?) -> List<Text>? {
  between = separator else return split_at_spaces(line)
  if not line.has('"') { return line.split(between).map(cell => copy cell.trim()) }

  repaired =
    csv.repair(line, between, csv.Leniency { quotes: :allow_bare, trim_around_quotes: true })
  rows = csv.rows(repaired, between) catch _ { return none }
  (try rows.first()).map(cell => copy cell.trim())
}

// Files that are split at semicolons come from places that write a decimal comma.
fn has_decimal_comma(separator: csv.Separator?) -> Bool { separator == ';' }

pub fn number_in(cell: Str, separator: csv.Separator?) -> Numeral? {
  numeral.parse(cell, has_decimal_comma(separator))
}

// A number with a unit may be a name, as 5m and 5xx are. A plain one isn't.
pub fn is_plain_number(cell: Str, separator: csv.Separator?) -> Bool {
  numeral.plain_value(cell, has_decimal_comma(separator)) is not none
}

pub fn is_gap(cell: Str) -> Bool { gaps.has(cell.lower_ascii()) }

// An hour alone, such as 9am, may be a name too.
pub fn is_datum(cell: Str, separator: csv.Separator?) -> Bool {
  is_plain_number(cell, separator)
    or (stamp.is_date_or_time(cell) and number_in(cell, separator) is none)
}

pub fn are_numbers(cells: [Text], separator: csv.Separator?) -> Bool {
  cells.all(cell => number_in(cell, separator) is not none)
}
