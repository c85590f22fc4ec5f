test name_for {
  1, 0    => "1a"
  9, 25   => "9z"
  9, 26   => "9aa"
  9, 51   => "9az"
  9, 52   => "9ba"
  12, 701 => "12zz"
  12, 702 => "12aaa"
}
