test "Fortran's ways of writing a number are read exactly" {
  expect parse(each("2500", "+2500.", "2.5e3", "25.D+2", "25000d-1")) == Fraction(2500)
  expect parse("-.1") == Fraction(-1, 10)
  expect parse(each("", ".", "-", "1e", "e3", ".-5", "1.2.3", "5km", "1e99999", "nan")) is none
}

test "a number is written to the places asked for, without trailing zeros" {
  expect Fraction(10_000, 3).to_places(3, :ceiling) == "3333.334"
  expect Fraction(-1, 3).to_places(2, :floor) == "-0.34"
  expect Fraction(-1, 3000).to_places(2, :ceiling) == "0"
  expect Fraction(1200).to_places(each(0, 3), :floor) == "1200"
  expect Fraction(1, 3).places_to_resolve(1000) == 4
}

test "a decimal reads back as it was written" (units: i32, places: u8) {
  number = Fraction(units, 10.pow(places % 12))
  expect parse("{number}") == number
}

test "arithmetic agrees with whole numbers" (a: i16, b: i16, size: u8) {
  d = Int(size) + 1
  expect Fraction(a, d).minus(Fraction(b, d)) == Fraction(Int(a) - b, d)
  expect Fraction(a, d).scaled_by(Fraction(b)).divided_by(Fraction(-1, d)) == Fraction(-Int(a) * b)
  expect Fraction(a, d).is_below(Fraction(b, d)) == (a < b)
  expect Fraction(a, d).to_int(:floor) == Int(a).floor_div(d)
}

test "a step gets the fewest places that resolve it" (numerator: u32, denominator: u32, zeros: u8) {
  step = Fraction(Int(numerator) + 1, Int(denominator) + 1).scaled_by(tenths(zeros))
  places = step.places_to_resolve(1000)
  expect not step.is_below(tenths(places).times(1000))
  expect places == 0 or step.is_below(tenths(places - 1).times(1000))
}

fn tenths(places: Int) -> Fraction { parse("1e-{places}") else panic("it's a number") }
