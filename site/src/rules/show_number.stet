// What an overnight show is known by.

pub type ShowNumber = Int where 1 <= it <= 99_999_999

pub fn read_number(typed: Str) -> ShowNumber? { ShowNumber.of(try typed.trim().parse_digits(10)) }

test read_number {
  "1"                       => 1
  "99999999"                => 99_999_999
  " 007 "                   => 7
  "0"                       => none
  "100000000"               => none
  "99999999999999999999999" => none
  "-3"                      => none
  "1.5"                     => none
  "1e3"                     => none
  "radio"                   => none
  ""                        => none
}
