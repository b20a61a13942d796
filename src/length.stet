// Lengths are whole micrometers inside the program, so that comparing them is exact, and
// millimeters wherever a person reads or writes one.

// The longest length that a design may give, which is 10 m.
pub const max_length = 10_000_000

// The precision of a cutting plan, which is 0.1 mm.
pub const shop_step = 100

pub type Length = Int where 0 <= it <= max_length

// A length that can't be nothing, such as a wall's thickness, a board's width or a long edge.
pub type Dimension = Int where shop_step <= it <= max_length

type Millimeters = Decimal(3)

// Reads a number of millimeters, which may have up to three decimals.
pub fn read(text: Str) -> Length? { Length.of((try Millimeters.read(text)).units) }

// Writes a length in millimeters, exactly, and with at least one decimal so that columns line up.
pub fn mm(micrometers: Int) -> Text {
  text = Millimeters.units(micrometers).text().without_trailing_zeros()
  if text.has('.') { text } else { "{text}.0" }
}

// The same to the nearest shop step, for a length that is only there to check the work against.
pub fn rounded_mm(micrometers: Int) -> Text {
  mm((micrometers + shop_step / 2).floor_div(shop_step) * shop_step)
}

expect read("19.05") == 19_050
expect read("10000") == max_length
expect mm(19_050) == "19.05"
expect mm(100_000) == "100.0"
expect mm(-500) == "-0.5"
expect rounded_mm(19_049) == "19.0" and rounded_mm(19_050) == "19.1"

test "what isn't a length is refused" {
  expect read(each("", "-1", "10000.001", "1.0005", "3/4", "8mm", "nan", "1e300")) is none
}

test "a length reads back as it was written" (length: Length) { expect read(mm(length)) == length }
