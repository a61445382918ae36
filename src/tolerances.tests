test is_similar {
  0.3, 0.5                  => true
  0.3, 0.51                 => false
  0, 0.2                    => true
  0, 90_000_000_000_000_000 => false
}

test angle_between {
  350, 10 => 20
  0, 360  => 0
  90, 270 => 180
}
