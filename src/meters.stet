// People read and write lengths in meters, and the program keeps them in millimeters.
import ./geometry { Millimeters }

pub type Meters = Decimal(3)

// Returns none unless the text is a number of meters that's in range and needs no rounding.
pub fn parse(text: Str) -> Millimeters? { Millimeters.of((try Meters.read(text)).units) }

pub fn show(millimeters: Int) -> Text { Meters.units(millimeters).text().without_trailing_zeros() }

expect parse("-1.25") == -1250
expect parse("500") == 500_000
expect ["500.001", "0.0005", "1 m", "", "nan", "1e99"].all(text => parse(text) is none)
expect show(-1250) == "-1.25" and show(10_000) == "10" and show(0) == "0"
