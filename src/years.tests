fn between(first: Year, last: Year) -> Years { Years { first, last } }

fn pieces_of(ranges: [Years]) -> Text {
  divide(between(2005, 2015), ranges).map(piece => piece.label()).join(" ")
}

test "years are divided where a range begins or ends, and nowhere else" {
  expect pieces_of([]) == "2005-2015"
  expect pieces_of([between(2005, 2015), between(1990, 2004), between(2016, 9999)]) == "2005-2015"
  expect pieces_of([between(2008, 2015), between(2005, 2012)]) == "2005-2007 2008-2012 2013-2015"
  expect pieces_of([between(2015, 2015), between(2005, 2005)]) == "2005 2006-2014 2015"
}

test "the first and last possible years can be divided" {
  expect divide(between(1000, 9999), [between(9999, 9999)])
    == [between(1000, 9998), between(9999, 9999)]
}
