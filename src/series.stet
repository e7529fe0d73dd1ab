// One column's readings. Sentences quote these by their text in the file, and never quote a number
// that was computed.
import ./stamp { Stamp }

// The fit adds up squares, which have to stay finite.
pub type Value = F64 where -1e100 <= it <= 1e100

pub data Reading { value: Value, written: Text, stamp: Frozen<Stamp> }

// Returns the worth of the last digit that was written, such as 0.01 for 3.25.
pub fn Reading.resolution(self) -> F64 {
  digits = @written[..@written.find_in(ascii_set("eE")) else @written.size]
  places = if digits.find_in(ascii_set(".,")) is some(point) { digits.size - point - 1 } else { 0 }
  exponent = if digits.size < @written.size { @written[digits.size + 1..].to_float() } else { none }
  F64(10).pow((exponent else 0.0) - F64(places))
}

pub type Series { pub readonly name: Text, pub readonly readings: List<Reading> = [] }
  // A reading never changes, so whatever has been quoted stays true.
  claim every method {
    @readings.size >= (old @readings).size
      and identical(@readings[..(old @readings).size], (old @readings)[..])
  }

pub fn Series.new(name: Str) -> Series { Series { name } }

pub fn Series.add(edit self, take reading: Reading) { @readings.push(reading) }

// The positions of a lowest and a highest reading.
pub data Extremes { low: Size, high: Size }

// Finds the extremes among the readings at these positions.
pub fn Series.extremes(self, among: [Size]) -> Extremes {
  require not among.is_empty() and among.all(at => at < @readings.size)
  claim among.has(result.low) and among.has(result.high)
  claim every at in among {
    @readings[result.low].value <= @readings[at].value <= @readings[result.high].value
  }

  var low = among[0], high = among[0]
  for at in among {
    if @readings[at].value < @readings[low].value { low = at }
    if @readings[at].value > @readings[high].value { high = at }
  }

  Extremes { low, high }
}
