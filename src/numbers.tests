test parse_metres {
  "2600000.123"          => 2_600_000_123_000_000
  "-0.000000001000"      => -1
  "+007"                 => 7_000_000_000
  "1000000000"           => 1_000_000_000_000_000_000
  "1000000000.1"         => none
  "99999999999999999999" => none
  "0.0000000001"         => none
  "1e3"                  => none
  "-+1"                  => none
  "1."                   => none
  ""                     => none
}

test normalize {
  "+007.50"                        => "7.50"
  "-000"                           => "-0"
  "123456789012345678901234567890" => "123456789012345678901234567890"
  ".5"                             => none
}

test are_equal {
  "2.5", "2.500"                                => true
  "100", "100.00"                               => true
  "-0.0", "0"                                   => true
  "100.0", "1"                                  => false
  "-0.5", "0.5"                                 => false
  "0.1000000000000000001", "0.1000000000000000" => false
}

test metres {
  -50_000_000           => "-0.05"
  2_600_000_000_000_000 => "2600000"
}

test "a coordinate reads back as it was written" (value: Coordinate) {
  expect parse_metres(metres(value)) == value
}
