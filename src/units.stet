// Times, powers and energies are whole numbers, so every total is exact. A microwatt for a
// microsecond is a picojoule.

// A year. With a time this small, the predictor's fixed-point sums fit in 64 bits.
pub const max_time = 365 * 24 * 3600 * 1_000_000

pub type Micros = Int where 0 <= it <= max_time
pub type Microwatts = Int where 0 <= it
pub type Picojoules = Int where 0 <= it

// Each of a quantity's units is a thousand times the one before.
pub data Quantity { units: List<Text>, most: Int = Int.max_value() }

pub const time = Quantity { units: ["us", "ms", "s"], most: max_time }
pub const power = Quantity { units: ["uW", "mW", "W"] }
pub const energy = Quantity { units: ["pJ", "nJ", "uJ", "mJ", "J"] }

pub type BadAmount = malformed | too_fine | too_large

// Reads an amount such as 1.5ms, as a count of the smallest unit. Only 0 needs no unit.
pub fn Quantity.parse(self, text: Str) -> Int {
  if text == "0" { return 0 }
  number = text[..text.skip(0, number_chars)]
  unit = @units.find_where(name => name == text[number.size..]) else fail BadAmount.malformed
  (whole, decimals) = number.cut('.')
  fraction = decimals else "0"
  if whole.is_empty() or fraction.is_empty() or fraction.has('.') { fail BadAmount.malformed }

  places = 3 * unit
  for index, digit in fraction.bytes {
    if index >= places and digit != '0' { fail BadAmount.too_fine }
  }

  var amount = i128(whole.to_int() else fail BadAmount.too_large)
  for index in 0..places {
    amount = amount * 10 + ((fraction.get(index) else '0') - '0')
  }

  if amount > @most { fail BadAmount.too_large }
  Int(amount)
}

const number_chars = ascii_set("0123456789.")

// Shows an amount in the largest unit that it reaches, rounded to three decimal places.
pub fn Quantity.show(self, amount: i128) -> Text {
  var unit = 0, scale = i128(1)
  while unit + 1 < @units.size and amount.abs() >= scale * 1000 {
    unit += 1
    scale *= 1000
  }

  "{if unit == 0 { amount.text() } else { ratio(amount, scale, 3) }} {@units[unit]}"
}

// Shows a fraction as a decimal.
pub fn ratio(part: i128, whole: i128, places: Size) -> Text {
  require whole > 0

  // Only the remainder is scaled, since the largest totals leave little room in an i128.
  scale = Int(10).pow(places)
  decimals =
    (part.abs() % whole).mul_div(scale, whole, :half_up) else panic("it's at most the scale")
  sign = if part < 0 { "-" } else { "" }
  "{sign}{part.abs() / whole + decimals / scale}.{Int(decimals % scale).zero_pad(places)}"
}
