fn number(text: Str) -> Value { of_number(text) else panic("that's a number") }

test "numbers sort by their size, however they're written" {
  rising = [
    "-1e300", "-10", "-9", "-1.5", "-1", "-1e-26", "0", "1e-26", ".5", "1", "1.5", "9", "10",
    "5853498713190525696", "5853498713190525697", "1e300",
  ]

  for at in 1..rising.size { expect number(rising[at - 1]) < number(rising[at]) }
  expect number(each("1420", "+1420.", "01420.00", "1.42E3", "142000e-2")) == number("1420")
  expect number(each("-0", "0.00", "0e9")) == number("0")
}

type Shift = Int where 0 <= it <= 6

test "numbers compare as integers do" (a: i16, a_shift: Shift, b: i16, b_shift: Shift) {
  left = Int(a) * Int(10).pow(6 - a_shift)
  right = Int(b) * Int(10).pow(6 - b_shift)
  expect (number("{a}e-{a_shift}") < number("{b}e-{b_shift}")) == (left < right)
  expect (number("{a}e-{a_shift}") == number("{b}e-{b_shift}")) == (left == right)
}

test "what isn't a number" {
  expect not Kind.number.accepts(
    each("-", ".", "1e", "e1", "1.2.3", "--1", "-+1", "1 2", "3C273", "é")
  )
}

test "blanks" {
  expect Kind.number.value_of(each("", "  ", "NaN", "nan")) is none
  expect Kind.text.value_of(each("", " ")) is none
  expect Kind.text.value_of("NaN") == of_text("NaN")
  expect Kind.number.value_of(" 7 ") == number("7")
}

test "a cell that's accepted can be read" (kind: Kind, cell: Text) {
  if kind.accepts(cell) { _ = kind.value_of(cell) }
}
