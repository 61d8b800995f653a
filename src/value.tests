import big

fn number(text: Str) -> Value { of_number(text) else panic("that's a number") }

test "numbers sort by their size, however they're written" {
  rising = [
    "-1e300", "-10", "-9", "-1.5", "-1", "-1e-26", "0", "1e-26", ".5", "1", "1.5", "9", "10",
    "5853498713190525696", "5853498713190525697", "1e300",
  ]

  for at in 1..rising.size { expect number(rising[at - 1]) < number(rising[at]) }
  expect number(each("1420", "+1420.", "01420.00", "1.42E3", "142000e-2")) == number("1420")
  expect number(each("-0", "0.00", "0e9")) == number("0")
}

type Shift = Int where 0 <= it <= 6

test "numbers compare as integers do" (a: i16, a_shift: Shift, b: i16, b_shift: Shift) {
  left = Int(a) * Int(10).pow(6 - a_shift)
  right = Int(b) * Int(10).pow(6 - b_shift)
  expect (number("{a}e-{a_shift}") < number("{b}e-{b_shift}")) == (left < right)
  expect (number("{a}e-{a_shift}") == number("{b}e-{b_shift}")) == (left == right)
}

type Digit = Int where 0 <= it <= 9
type Places = Int where 0 <= it <= 40

// One way to write a number whose digits start with some that it shares with another.
data Spelling { is_negative: Bool, zeros: Shift, tail: List<Digit>, places: Places, shift: Shift }

fn Spelling.digits(self, head: Str) -> Text { head + @tail.map(digit => "{digit}").join("") }

// The number is its digits, times 10 to the power of `exponent + @shift`.
fn Spelling.text(self, head: Str, exponent: Int) -> Text {
  digits = "0".repeat(@zeros) + @digits(head)
  point = max(digits.size - @places, 0)
  sign = if @is_negative { "-" } else { "" }
  "{sign}{digits[..point]}.{digits[point..]}e{exponent + @shift + digits.size - point}"
}

// The same number for an exponent of 0, by a library's arithmetic.
fn Spelling.exact(self, head: Str) -> big.Integer {
  size = big.Integer.parse_decimal(@digits(head) + "0".repeat(@shift)) else panic("it's all digits")
  if @is_negative { size.neg() } else { size }
}

test "long numbers that nearly tie compare as big integers do, at any exponent" (
  start: u64,
  repeats: Shift,
  a: Spelling,
  b: Spelling,
) {
  head = "{start}".repeat(repeats + 1)
  exponent = each(-2_147_483_648, -65_536, -300, -30, 0, 250, 2_147_483_600)
  (left, right) = (number(a.text(head, exponent)), number(b.text(head, exponent)))
  expected = a.exact(head).compare(b.exact(head))
  expect (left < right) == (expected < 0) and (left == right) == (expected == 0)
}

test "far exponents outweigh the digits" (a: i32, b: i32) {
  (low, high) = ("9.99999999999999999999e{min(a, b)}", "1e{max(a, b)}")
  expect (number(low) < number(high)) == (a != b)
  expect (number("-{high}") < number("-{low}")) == (a != b)
  expect number("-{low}") < number("0") and number("0") < number(high)
}

test "an exponent has to fit in 32 bits" {
  expect number("1e-2147483648") < number("1e2147483647")
  expect not Kind.number.accepts(each("1e2147483648", "1e-2147483649", "1e99999999999999999999"))
}

test "text that only resembles a number isn't one" {
  expect not Kind.number.accepts(
    each("-", ".", "1e", "e1", "1.2.3", "--1", "-+1", "1 2", "3C273", "é")
  )
}

test "white space is blank in any column, and NaN only among numbers" {
  expect Kind.number.value_of(each("", "  ", "NaN", "nan")) is none
  expect Kind.text.value_of(each("", " ")) is none
  expect Kind.text.value_of("NaN") == of_text("NaN")
  expect Kind.number.value_of(" 7 ") == number("7")
}

test "the words that count among numbers, in any case and with white space around them" {
  (word, meaning): (Str, Value?) = each(
    ("NaN", none),
    ("+NaN", none),
    ("-NaN", none),
    ("N/A", none),
    ("NA", none),
    ("NULL", none),
    ("Inf", highest),
    ("+Inf", highest),
    ("Infinity", highest),
    ("+Infinity", highest),
    ("-Inf", lowest),
    ("-Infinity", lowest),
  )

  cell = each("{word}", word.lower_ascii(), word.upper_ascii(), " \t{word}\r\n")
  expect Kind.number.accepts(cell) and not is_in_digits(cell)
  expect Kind.number.value_of(cell) == meaning and Kind.text.value_of(cell) == of_text(cell)
}

test "no word is guessed among numbers but the listed ones" {
  expect not Kind.number.accepts(
    each("none", "nil", "?", "#N/A", "-NA", "+null", "n a", "infinit", "- inf", "+-inf", "∞")
  )
}

test "a cell that's accepted can be read" (kind: Kind, cell: Text) {
  if kind.accepts(cell) { _ = kind.value_of(cell) }
}
