fn nearest(text: Str) -> Height? {
  nearest_height(RawJson.read_json(text) else panic("it's JSON"))
}

test nearest {
  "1.555"                      => 1.56
  "1.5549999999999999999999"   => 1.55
  "0.995"                      => 1
  "0.005"                      => 0.01
  "0.0009"                     => 0
  "1e-99999999999999999999999" => 0
  "-0.0"                       => 0
  "25E+1"                      => 250
  "92233720368547758.074"      => 92_233_720_368_547_758.07
  "92233720368547758.075"      => none
  "1e99999999999999999999999"  => none
  "-0.001"                     => none
  `"+2.5"`                     => none
  "true"                       => none
}
