// Lengths of time as the input writes them, such as "2.35s" or "2350ms". They're read without
// floats, so nothing is rounded.

pub data Delay { ms: Int } where ms >= 0

pub Delay is FromText {
  misfit = "must be a delay in whole milliseconds, such as 2.35s or 2350ms"

  fn read(text: Str) -> Delay? {
    claim result == parse(text)

    parse(text)
  }
}

spec fn is_digits(text: [u8]) -> Bool {
  text.size > 0 and every c in text { '0' <= c <= '9' }
}

// Whether `whole`.`fraction` seconds is exactly `ms` milliseconds.
spec fn decimal_is(whole: [u8], fraction: [u8], ms: Int) -> Bool {
  thousandths = (fraction + ['0', '0'])[..min(3, fraction.size + 2)]
  is_digits(whole)
    and is_digits(fraction)
    and (every at in 3..fraction.size { fraction[at] == '0' })
    and ms == 1000 * value_of_digits(whole, 10) + value_of_digits(thousandths, 10)
}

// Whether `text` is a way to write `ms` milliseconds: like 2350ms, like 2s or like 2.35s.
pub spec fn spells(text: [u8], ms: Int) -> Bool {
  if text.size < 2 or text[text.size - 1] != 's' { return false }
  end = text.size - 1
  if text[end - 1] == 'm' {
    return is_digits(text[..end - 1]) and ms == value_of_digits(text[..end - 1], 10)
  }

  (is_digits(text[..end]) and ms == 1000 * value_of_digits(text[..end], 10))
    or any point in 0..end {
      text[point] == '.' and decimal_is(text[..point], text[point + 1..end], ms)
    }
}

// Returns none for anything but a delay, and for one that isn't a whole number of milliseconds.
pub fn parse(text: [u8]) -> Delay? {
  // Only a delay is accepted, and it gives exactly its milliseconds.
  claim if result is some(delay) { spells(text, delay.ms) }

  // Every delay that fits in an Int is accepted.
  claim every delay: Delay {
    if spells(text, delay.ms) { result == some(delay) }
  }

  if text.strip_suffix("ms") is some(count) { return Delay { ms: try count.parse_digits(10) } }

  (whole, fraction) = (try text.strip_suffix("s")).cut('.')
  seconds = try whole.parse_digits(10)
  extra_ms = if fraction is some(digits) { try fraction_ms(digits) } else { 0 }
  Delay { ms: try (try seconds.checked_mul(1000)).checked_add(extra_ms) }
}

// Reads the digits after the point. Any past the third have to be zeros.
fn fraction_ms(digits: [u8]) -> Int? {
  if digits.is_empty() or not digits.all(byte => byte.is_digit()) { return none }
  if digits.size > 3 and not digits[3..].all(byte => byte == '0') { return none }
  100 * digit_at(digits, 0) + 10 * digit_at(digits, 1) + digit_at(digits, 2)
}

// A fraction that ends early goes on with zeros.
fn digit_at(digits: [u8], at: Size) -> Int {
  if at < digits.size { Int(digits[at]) - Int('0') } else { 0 }
}

pub fn Delay.seconds(self) -> F64 { F64(@ms) / 1000.0 }

pub Delay is Shown {
  fn text(self) -> Text {
    fraction = (@ms % 1000).zero_pad(3)
    if @ms % 100 == 0 { "{@ms / 1000}.{@ms % 1000 / 100}s" } else { "{@ms / 1000}.{fraction}s" }
  }
}
