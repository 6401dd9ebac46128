// How large a pixel is on the finished wall or cloth.
import decimal
import ./extent { Side }

pub type Unit = mm | cm | inch

table symbol(unit: Unit) -> Str {
  :mm   => "mm"
  :cm   => "cm"
  :inch => "in"
}

const decimal_places = 3

// Thousandths of a unit, so that lengths are exact.
pub type Thousandths = Int where 0 < it <= 1_000_000

pub data PixelSize { thousandths: Thousandths, unit: Unit }

// Returns the length of this many pixels, such as "0.7in".
pub fn PixelSize.length_of(self, pixels: Side) -> Text {
  decimal.text(@thousandths * pixels, decimal_places).without_trailing_zeros() + symbol(@unit)
}

pub PixelSize is Shown {
  fn text(self) -> Text { @length_of(1) }
}

pub PixelSize is FromText {
  misfit =
    "must be above 0 and at most 1000, with up to three decimals and then mm, cm or in, as in 2.5mm"

  fn read(text: Str) -> PixelSize? {
    unit = try Unit.all.first_where(unit => text.ends_with(symbol(unit)))
    number = text.trim_suffix(symbol(unit))
    if not number.split('.').all(are_plain_digits) { return none }

    thousandths = try Thousandths.of(try decimal.read_entered(number, decimal_places))
    PixelSize { thousandths, unit }
  }
}

fn are_plain_digits(text: Str) -> Bool {
  not text.is_empty() and text.bytes.all(byte => byte.is_digit())
}
