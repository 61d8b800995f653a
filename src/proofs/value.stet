// Why a number's bytes sort as the number does.
part of value

// Where a number's first digit is, and its digits without the zeros at either end.
spec data Significand { place: Int, digits: List<u8> }

spec fn Numeral.significand(self) -> Significand {
  digits = @whole + @fraction
  first = digits.find_where(digit => digit != '0') else return Significand { place: 0, digits: [] }
  last = digits.find_last_where(digit => digit != '0') else first
  Significand { place: @exponent + @whole.size - first, digits: digits[first..last + 1] }
}

spec fn Significand.bytes(self) -> [u8] {
  big_endian_bytes(max(@place + (1 << 62), 0), 8) + @digits
}

spec fn flipped(bytes: [u8]) -> [u8] { bytes.map(byte => ~byte) + [0xff] }

spec fn Numeral.encoding(self) -> [u8] {
  core = @significand()
  if core.digits.size == 0 { return [1] }
  if @is_negative { [0] + flipped(core.bytes()) } else { [2] + core.bytes() }
}

spec fn is_trimmed(digits: [u8]) -> Bool {
  are_digits(digits) and (digits.size == 0 or digits[digits.size - 1] != '0')
}

spec fn Significand.is_sound(self, scale: Int) -> Bool {
  is_trimmed(@digits)
    and @digits.size > 0
    and @digits[0] != '0'
    and @place + scale >= @digits.size
    and -(1 << 62) <= @place < 1 << 62
}

proof fn worth_is_bounded(digits: [u8], places: Int) {
  require are_digits(digits), digits.size <= places
  claim 0 <= worth(digits, places) < pow10(places)
  claim if digits.size > 0 and digits[digits.size - 1] != '0' { worth(digits, places) > 0 }

  if digits.size > 0 { worth_is_bounded(digits[1..], places - 1) }
}

proof fn zeros_are_worthless(digits: [u8], from: Int, to: Int, places: Int) {
  require 0 <= from <= to <= digits.size
  require every at in 0..digits.size { from <= at < to or digits[at] == '0' }
  claim worth(digits, places) == worth(digits[from..to], places - from)
  decreases digits.size

  if digits.size > 0 {
    zeros_are_worthless(digits[1..], max(from - 1, 0), max(to - 1, 0), places - 1)
  }
}

proof fn digits_sort_by_worth(a: [u8], b: [u8], places: Int) {
  require is_trimmed(a), is_trimmed(b), a.size <= places, b.size <= places
  claim a.less(b) == (worth(a, places) < worth(b, places))

  if a.size > 0 and b.size > 0 {
    digits_sort_by_worth(a[1..], b[1..], places - 1)
    worth_is_bounded(a[1..], places - 1)
    worth_is_bounded(b[1..], places - 1)
  }
}

proof fn place_outweighs_digits(a: Significand, b: Significand, scale: Int) {
  require a.is_sound(scale), b.is_sound(scale), a.place < b.place
  claim worth(a.digits, a.place + scale) < worth(b.digits, b.place + scale)

  worth_is_bounded(a.digits, a.place + scale)
  worth_is_bounded(b.digits[1..], b.place + scale - 1)
  pow10_grows(a.place + scale, b.place + scale - 1)
}

proof fn bytes_sort_by_worth(a: Significand, b: Significand, scale: Int) {
  require a.is_sound(scale), b.is_sound(scale)
  claim a.bytes().less(b.bytes())
    == (worth(a.digits, a.place + scale) < worth(b.digits, b.place + scale))

  big_endian_order(a.bytes()[..8], b.bytes()[..8])
  if a.place == b.place {
    digits_sort_by_worth(a.digits, b.digits, a.place + scale)
  } else if a.place < b.place {
    place_outweighs_digits(a, b, scale)
  } else {
    place_outweighs_digits(b, a, scale)
  }
}

// The last byte sorts after any flipped one, unless that was a 0, which only the head may hold.
proof fn flipping_reverses_order(a: [u8], b: [u8], head: Int) {
  require 0 <= head <= a.size, head <= b.size
  require every at in head..a.size { a[at] != 0 }, every at in head..b.size { b[at] != 0 }
  claim flipped(a).less(flipped(b)) == b.less(a)
  decreases a.size

  if a.size > 0 and b.size > 0 { flipping_reverses_order(a[1..], b[1..], max(head - 1, 0)) }
}

proof fn significand_keeps_worth(numeral: Numeral, scale: Int) {
  require are_digits(numeral.whole), are_digits(numeral.fraction), numeral.is_whole_at(scale)

  spec core = numeral.significand()
  claim core.digits.size == 0 or core.is_sound(scale)
  claim worth(numeral.whole + numeral.fraction, numeral.whole.size + numeral.exponent + scale)
    == worth(core.digits, core.place + scale)

  digits = numeral.whole + numeral.fraction
  places = numeral.whole.size + numeral.exponent + scale
  if digits.find_where(digit => digit != '0') is some(first) {
    last = digits.find_last_where(digit => digit != '0') else first
    zeros_are_worthless(digits, first, last + 1, places)
  }
}

proof fn encoding_keeps_order(a: Numeral, b: Numeral, scale: Int) {
  require are_digits(a.whole), are_digits(a.fraction), a.is_whole_at(scale)
  require are_digits(b.whole), are_digits(b.fraction), b.is_whole_at(scale)
  claim a.encoding().less(b.encoding()) == (a.scaled(scale) < b.scaled(scale))

  significand_keeps_worth(a, scale)
  significand_keeps_worth(b, scale)
  (x, y) = (a.significand(), b.significand())
  if x.digits.size > 0 { worth_is_bounded(x.digits, x.place + scale) }
  if y.digits.size > 0 { worth_is_bounded(y.digits, y.place + scale) }
  if x.digits.size > 0 and y.digits.size > 0 and a.is_negative == b.is_negative {
    less_past(a.encoding(), b.encoding(), 1)
    if a.is_negative {
      prove a.encoding()[1..] == flipped(x.bytes()) and b.encoding()[1..] == flipped(y.bytes())
      flipping_reverses_order(x.bytes(), y.bytes(), 8)
      bytes_sort_by_worth(y, x, scale)
    } else {
      prove a.encoding()[1..] == x.bytes() and b.encoding()[1..] == y.bytes()
      bytes_sort_by_worth(x, y, scale)
    }
  }
}

proof fn eight_bytes(number: u64) { claim number.be_bytes() == big_endian_bytes(number, 8) }
