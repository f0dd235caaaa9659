const in_doubt = Flag { core: 1, column: 18, is_sure: false }

const ruler = Ruler {
  this_year: 2027,
  columns: 24,
  column_width: 20.0,
  bridge_length: 5,
  flag: in_doubt,
}

test "the ruler counts back from this year, and its labels keep clear of each other and the flag" {
  labeled = List
    .filled_by(24, column => column)
    .filter_map(column => "{column}: {try ruler.label_of(column)}")
  expect labeled == ["0: 2027", "7: 2020", "12: 2015", "22: 2005"]
}

test "the flag has the sled's year, with a question mark until it's bridged" {
  expect ruler.flag_text() == "2009?"
  expect Ruler { ..ruler, flag: Flag { ..in_doubt, is_sure: true } }.flag_text() == "2009"
}
