fn between(first: Year, last: Year) -> Years { Years { first, last } }

fn pieces_of(ranges: [Years]) -> Text {
  divide(between(2005, 2015), ranges).map(piece => piece.label()).join(" ")
}

test "years are divided where a range begins or ends, and nowhere else" {
  expect pieces_of([]) == "2005-2015"
  expect pieces_of([between(2005, 2015), between(1990, 2004), between(2016, 9999)]) == "2005-2015"
  expect pieces_of([between(2008, 2015), between(2005, 2012)]) == "2005-2007 2008-2012 2013-2015"
  expect pieces_of([between(2015, 2015), between(2005, 2005)]) == "2005 2006-2014 2015"
}

test "the first and last possible years can be divided" {
  expect divide(between(1000, 9999), [between(9999, 9999)])
    == [between(1000, 9998), between(9999, 9999)]
}

fn runs_of(pairs: [(Year, Year)]) -> List<Years> {
  pairs.map(((first, last)) => Years { first, last })
}

test "a difference is in order and joined, however its ranges overlap" {
  ranges = runs_of([(2010, 2015), (2001, 2004), (2005, 2011), (2002, 2003), (2020, 2020)])
  expect difference(ranges, []) == runs_of([(2001, 2015), (2020, 2020)])
  expect difference(ranges, runs_of([(2014, 2030), (2003, 2003)]))
    == runs_of([(2001, 2002), (2004, 2013)])
  expect difference(ranges, ranges) == [] and difference([], ranges) == []
}

test "a difference reaches the first and last possible years" {
  expect difference(runs_of([(1000, 9999)]), runs_of([(1001, 9998)]))
    == runs_of([(1000, 1000), (9999, 9999)])
}
