// Optical lengths are kept in picometres, and shown as millimetres or as a delay.
import json { Json }

const metres_per_second = 299_792_458

// What people type and read. Of a millimetre, one unit is a micrometre.
pub type Thousandths = Decimal(3)

pub type Unit = mm | ps
pub type Amount = Thousandths where -99_999 <= it <= 99_999, "Enter up to 99999, either way."

// How much longer path B should be than path A.
pub data Target { amount: Amount = 100, unit: Unit = :mm }

pub Unit is Json
pub Target is Json

pub fn Target.picometres(self) -> Int {
  // A femtosecond, which is one unit of a delay, is 299,792.458 pm.
  claim match @unit {
    :mm => result == @amount.units * 1_000_000
    :ps => (1000 * result - @amount.units * 299_792_458).abs() <= 500
  }

  match @unit {
    :mm => @amount.units * 1_000_000
    :ps => divide_to_nearest(@amount.units * metres_per_second, 1000)
  }
}

// A half goes away from zero, so swapping two paths changes only the sign of their difference.
pub fn divide_to_nearest(dividend: Int, divisor: Int) -> Int {
  require divisor != 0
  claim 2 * (dividend - result * divisor).abs() <= divisor.abs()

  size = (dividend.abs() + divisor.abs() / 2) / divisor.abs()
  if (dividend < 0) == (divisor < 0) { size } else { -size }
}

pub fn mm(micrometres: Int) -> Text { "{with_minus(micrometres)} mm" }

pub fn optical_mm(picometres: Int) -> Text { mm(divide_to_nearest(picometres, 1_000_000)) }

pub fn delay_ps(picometres: Int) -> Text {
  "{with_minus(divide_to_nearest(picometres * 1000, metres_per_second))} ps"
}

// The size of an error, in the unit that suits it.
pub fn error_size(picometres: Int) -> Text {
  size = picometres.abs()
  if size >= 1_000_000_000 { return optical_mm(size) }
  tenths = divide_to_nearest(size, 100_000)
  "{tenths / 10}.{tenths % 10} µm"
}

pub fn with_minus(thousandths: Int) -> Text {
  Thousandths.units(thousandths).text().replace("-", "−")
}

expect Target { amount: 1000, unit: :ps }.picometres() == 299_792_458_000
expect Target { amount: -0.5, unit: :mm }.picometres() == -500_000_000
expect delay_ps(299_792_458_000) == "1000.000 ps"
expect optical_mm(1_500_000) == "0.002 mm" and optical_mm(-1_500_000) == "−0.002 mm"
expect optical_mm(-400_000) == "0.000 mm"
expect error_size(-460_000) == "0.5 µm" and error_size(12_345_678_901) == "12.346 mm"
