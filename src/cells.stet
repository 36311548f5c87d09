// Reads the years and the counts in a row's cells.
import ./book { Count, Vehicle }
import ./sheets { Mistake, Row }
import ./years { Year, Years }

// The row's `from` and `to`, which both have to be filled in.
pub fn years_in(row: Row) -> Years {
  ordered_years(parse_year(row.filled_cell("from")), parse_year(row.filled_cell("to")))
}

// The row's `from` and `to`, where an empty year stands for the vehicle's first or last.
pub fn model_years_in(row: Row, vehicle: Vehicle) -> Years {
  first = model_year(vehicle, row.cell("from")) else vehicle.years.first
  last = model_year(vehicle, row.cell("to")) else vehicle.years.last
  ordered_years(first, last)
}

fn model_year(vehicle: Vehicle, cell: Str) -> Year? {
  if cell.is_empty() { return none }
  year = parse_year(cell)
  if not vehicle.years.has(year) {
    fail Mistake { message: "{year} is outside {vehicle.name}'s years, {vehicle.years.label()}" }
  }

  year
}

fn parse_year(cell: Str) -> Year {
  if cell.parse_digits(10) is some(number) and Year.of(number) is some(year) { return year }
  fail Mistake { message: "'{cell}' isn't a four-digit year" }
}

fn ordered_years(first: Year, last: Year) -> Years {
  if first > last {
    fail Mistake { message: "the years {first} to {last} run backward" }
  }

  Years { first, last }
}

pub fn parse_count(cell: Str) -> Count {
  if cell.parse_digits(10) is some(number) and Count.of(number) is some(count) { return count }
  fail Mistake { message: "'{cell}' isn't a whole number from 0 to {Int.max_value()}" }
}
