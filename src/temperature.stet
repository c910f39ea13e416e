// Temperatures, which are kept in thousandths of a degree Celsius, as Linux reports them.

pub const degree = 1000

// The range that the usual sensors can measure. Anything outside it is a faulty reading.
pub type Temperature = Int where -55_000 <= it <= 150_000

// How much warmer a job makes a board. It can't be more than the whole range of a sensor.
pub type Warmth = Int where 0 <= it <= 205_000

// Reads a sensor's output, which is in degrees ("48.3"), in thousandths ("48312"), or as a
// Raspberry Pi's vcgencmd prints it ("temp=48.3'C").
pub fn parse(output: Str) -> Temperature? {
  number = try output.trim().trim_prefix("temp=").trim_suffix("'C").to_float()
  thousandths = if number.abs() >= 1000.0 { number } else { number * 1000.0 }
  Temperature.of(try thousandths.round().to_int())
}

// Shows a temperature, or a difference between two, to a tenth of a degree.
pub fn show(thousandths: Int) -> Text { (F64(thousandths) / 1000.0).to_fixed(1) }

expect parse("48312\n") == 48_312
expect parse("48.3") == 48_300
expect parse("temp=48.3'C\n") == 48_300
expect parse("-4") == -4000
expect parse(each("", "hot", "nan", "inf", "1e300", "151", "-127000", "48 49", "48\n49")) is none
expect show(48_360) == "48.4"
