test page_kind {
  "1"    => :normal
  "120"  => :normal
  "0"    => :special
  "02"   => :special
  "-1"   => :special
  "2 a"  => :special
  "٣"    => :special
  "mcdl" => :front
  "IV"   => :front
  "Xiv"  => :front
  "i1"   => :special
  "İ"    => :special
}

test "the highest page goes by value, wherever it is and however long" {
  var totals = Totals {}
  for page in ["xx", "0099"] { totals.add_page(page) }
  expect totals.max_normal_page == "0"
  for page in ["9", "12", "11", "3"] { totals.add_page(page) }
  expect totals.max_normal_page == "12"
  totals.add_page("100000000000000000000")
  expect totals.max_normal_page == "100000000000000000000"
}
