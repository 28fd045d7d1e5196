fn range_in(unit: Unit, low: Int?, high: Int?) -> Text { range_text(unit, Range { low, high }) }

expect range_in(:years, 15, 40) == "15 to 40 years"
expect range_in(:years, 1, none) == "1 year or more"
expect range_in(:plain, none, 1950) == "1950 or less"
expect range_in(:plain, 0, 0) == "0"
expect range_in(:dollars, 5_000, 250_000) == "$5,000 to $250,000"

expect read_number(" $450,000 ") == 450_000 and read_number("0") == 0 and read_number("-3") == -3
expect read_number(each("", "1,5", "2.5", "ten", "12,34,567")) is none

test "a number reads back as it's shown" (number: Int) {
  expect read_number(digits(number)) == number
}
