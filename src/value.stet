// What a cell's text means. Cells are stored as they were written, and compared by their values.
part proofs/value

// A value's bytes sort as the value does, so numbers and text share one comparison. Numbers aren't
// rounded to floats, since a catalog holds 19-digit ids beside fluxes of 1e-26.
pub type Value = List<u8>

pub type Kind = number | text

// What a cell stands for in a column of this kind.
pub spec fn Kind.meaning(self, cell: Str) -> Value? {
  opaque

  if cell.is_blank() { return none }
  match self {
    :number if read_numeral(cell.trim()) is some(numeral) => numeral.encoding()
    :number if read_word(cell.trim()) == :highest => highest
    :number if read_word(cell.trim()) == :lowest => lowest
    :number => none
    :text => cell.bytes
  }
}

// Returns none if the cell is blank.
pub fn Kind.value_of(self, cell: Str) -> Value? {
  claim result == @meaning(cell)

  if cell.is_blank() { return none }
  if self is :text { return of_text(cell) }
  if of_number(cell.trim()) is some(number) { return number }
  match read_word(cell.trim()) else panic("cells are checked before they're stored") {
    :blank => none
    :highest => highest
    :lowest => lowest
  }
}

pub fn Kind.accepts(self, cell: Str) -> Bool {
  match self {
    :number => is_in_digits(cell) or cell.is_blank() or read_word(cell.trim()) is not none
    :text => true
  }
}

// Whether the cell is a number that's written in digits.
pub fn is_in_digits(cell: Str) -> Bool { read_numeral(cell.trim()) is not none }

// What a word can stand for in a column of numbers.
type Word = blank | highest | lowest

const highest: Value = [3]
const lowest: Value = [0]

fn read_word(text: Str) -> Word? {
  if is_among(text, ["nan", "+nan", "-nan", "n/a", "na", "null"]) { return :blank }
  if is_among(text, ["inf", "+inf", "infinity", "+infinity"]) { return :highest }
  if is_among(text, ["-inf", "-infinity"]) { return :lowest }
  none
}

fn is_among(text: Str, words: [Str]) -> Bool { words.any(word => text.equals_no_case_ascii(word)) }

pub fn of_text(text: Str) -> Value { copy text.bytes }

// The parts of a number as it's written, such as -12.5e3.
data Numeral { is_negative: Bool, whole: Str, fraction: Str, exponent: i32 }

const exponent_marks = ascii_set("eE")

// Whether the text is these parts, in order, and nothing else.
spec fn Numeral.is_written_as(self, text: [u8]) -> Bool {
  sign = if text.starts_with("-") or text.starts_with("+") { 1 } else { 0 }
  point = sign + @whole.size
  has_point = text.get(point) == '.'
  mark = if has_point { point + 1 + @fraction.size } else { point }

  @is_negative == text.starts_with("-")
    and are_digits(@whole)
    and are_digits(@fraction)
    and mark <= text.size
    and text[sign..point] == @whole
    and (if has_point { text[point + 1..mark] == @fraction } else { @fraction.size == 0 })
    and if mark == text.size {
      @exponent == 0
    } else {
      (text[mark] == 'e' or text[mark] == 'E') and parsed_int(text[mark + 1..]) == @exponent
    }
}

spec fn are_digits(text: [u8]) -> Bool {
  every byte in text { '0' <= byte <= '9' }
}

// The number times 10 to the power of `scale`, which has to be enough to make it whole.
spec fn Numeral.scaled(self, scale: Int) -> Int {
  size = worth(@whole + @fraction, @whole.size + @exponent + scale)
  if @is_negative { -size } else { size }
}

spec fn Numeral.is_whole_at(self, scale: Int) -> Bool { @exponent + scale >= @fraction.size }

// What digits are worth if zeros follow them, so that there are this many places in all.
spec fn worth(digits: [u8], places: Int) -> Int {
  first = digits.first() else return 0
  (Int(first) - 48) * pow10(places - 1) + worth(digits[1..], places - 1)
}

// The values of any two numbers compare as the numbers do, however they're written.
pub proof fn values_sort_as_numbers(left: Str, right: Str, scale: Int) {
  claim if read_numeral(left) is some(a)
      and read_numeral(right) is some(b)
      and a.is_whole_at(scale)
      and b.is_whole_at(scale) {
    a.is_written_as(left)
      and b.is_written_as(right)
      and of_number(left) is some(x)
      and of_number(right) is some(y)
      and (x < y) == (a.scaled(scale) < b.scaled(scale))
      and (x == y) == (a.scaled(scale) == b.scaled(scale))
  }

  if read_numeral(left) is some(a)
      and read_numeral(right) is some(b)
      and a.is_whole_at(scale)
      and b.is_whole_at(scale) {
    encoding_keeps_order(a, b, scale)
    encoding_keeps_order(b, a, scale)
  }
}

// However large a number's exponent is, it lies between the infinities.
pub proof fn infinities_bound_numbers(text: Str) {
  claim if of_number(text) is some(number) { lowest < number and number < highest }
}

fn read_numeral(text: Str) -> Numeral? {
  claim if result is some(numeral) { numeral.is_written_as(text) }
  claim never panics
  claim terminates

  unsigned = text.strip_prefix("-") else text.trim_prefix("+")
  mark = unsigned.find_in(exponent_marks) else unsigned.size
  exponent = if mark < unsigned.size { try unsigned[mark + 1..].to_int() } else { 0 }
  (whole, after_point) = unsigned[..mark].cut('.')
  fraction = after_point else ""
  if whole.size + fraction.size == 0 or not is_digits(whole) or not is_digits(fraction) {
    return none
  }

  Numeral { is_negative: text.starts_with("-"), whole, fraction, exponent: try i32.of(exponent) }
}

fn is_digits(text: Str) -> Bool { text.bytes.all(byte => byte.is_digit()) }

// A number's value is its sign, the place of its first digit and then its digits, without the zeros
// at either end. A negative one has those flipped, and a last byte that puts -1.5 before -1.
pub fn of_number(text: Str) -> Value? {
  claim match read_numeral(text) {
    some(numeral) => result is some(value) and value == numeral.encoding()
    none => result is none
  }

  numeral = try read_numeral(text)
  digits = concat([numeral.whole, numeral.fraction])
  first = digits.find_where(digit => digit != '0') else return [1]
  last = digits.find_last_where(digit => digit != '0') else panic("a digit was just found")
  place = Int(numeral.exponent) + numeral.whole.size - first

  var value = concat([[2], u64(place + (1 << 62)).be_bytes(), digits[first..=last]])
  spec core = numeral.significand()
  prove u64(place + (1 << 62)).be_bytes() == big_endian_bytes(place + (1 << 62), 8) by {
    eight_bytes(u64(place + (1 << 62)))
  }

  prove value == [2] + core.bytes()
  if numeral.is_negative {
    for edit byte in value { byte = ~byte }
    value[0] = 0
    value.push(0xff)
    prove value == [0] + flipped(core.bytes())
  }

  value
}
