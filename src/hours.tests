fn respelled(text: Str) -> Text? { Hour.read(text).map(hour => "{hour}") }

test respelled {
  "2027-01-08T06:00:00Z"      => "2027-01-08T06:00:00Z"
  "2027-01-08T06:00:00+11:00" => "2027-01-07T19:00:00Z"
  "2027-01-08T06:30:00+10:30" => "2027-01-07T20:00:00Z"
  "9999-12-31T23:00:00Z"      => "9999-12-31T23:00:00Z"
  "2027-01-08T06:30:00Z"      => none
  "2027-01-08T06:00:00.001Z"  => none
  "1969-12-31T23:00:00Z"      => none
  "tomorrow"                  => none
}

test "every hour reads back" (hour: Hour) { expect Hour.read("{hour}") == hour }
