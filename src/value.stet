// What a cell's text means. Cells are stored as they were written, and compared by their values.

// A value's bytes sort as the value does, so numbers and text share one comparison. Numbers aren't
// rounded to floats, since a catalog holds 19-digit ids beside fluxes of 1e-26.
pub type Value = List<u8>

pub type Kind = number | text

// Returns none if the cell is blank.
pub fn Kind.value_of(self, cell: Str) -> Value? {
  match self {
    :number if is_blank_number(cell) => none
    :number => of_number(cell.trim()) else panic("cells are checked before they're stored")
    :text if cell.is_blank() => none
    :text => of_text(cell)
  }
}

pub fn Kind.accepts(self, cell: Str) -> Bool {
  match self {
    :number => is_blank_number(cell) or read_numeral(cell.trim()) is not none
    :text => true
  }
}

fn is_blank_number(cell: Str) -> Bool { cell.is_blank() or cell.trim().equals_no_case_ascii("nan") }

pub fn of_text(text: Str) -> Value { copy text.bytes }

// The parts of a number as it's written, such as -12.5e3.
data Numeral { is_negative: Bool, whole: Str, fraction: Str, exponent: i32 }

const exponent_marks = ascii_set("eE")

fn read_numeral(text: Str) -> Numeral? {
  unsigned = text.strip_prefix("-") else text.trim_prefix("+")
  mark = unsigned.find_in(exponent_marks) else unsigned.size
  exponent = if mark < unsigned.size { try unsigned[mark + 1..].to_int() } else { 0 }
  (whole, after_point) = unsigned[..mark].cut('.')
  fraction = after_point else ""
  if whole.size + fraction.size == 0 or not is_digits(whole) or not is_digits(fraction) {
    return none
  }

  Numeral { is_negative: text.starts_with("-"), whole, fraction, exponent: try i32.of(exponent) }
}

fn is_digits(text: Str) -> Bool { text.bytes.all(byte => byte.is_digit()) }

// A number's value is its sign, the place of its first digit and then its digits, without the zeros
// at either end. A negative one has those flipped, and a last byte that puts -1.5 before -1.
pub fn of_number(text: Str) -> Value? {
  numeral = try read_numeral(text)
  digits = concat([numeral.whole, numeral.fraction])
  first = digits.find_where(digit => digit != '0') else return [1]
  last = digits.find_last_where(digit => digit != '0') else panic("a digit was just found")
  place = Int(numeral.exponent) + numeral.whole.size - first

  var value = concat([[2], u64(place + (1 << 62)).be_bytes(), digits[first..=last]])
  if numeral.is_negative {
    for edit byte in value { byte = ~byte }
    value[0] = 0
    value.push(0xff)
  }

  value
}
