// The yard's parts book, once its names have been looked up and its numbers checked.
import ./years { Years }

pub type PartId = index of Book.parts
pub type VehicleId = index of Book.vehicles

pub data Book { vehicles: List<Vehicle> = [], parts: List<Part> = [] }

pub data Vehicle {
  name: Text,
  years: Years,
  fits: List<FitNote> = [],
  misfits: List<FitNote> = [],  // The "does not fit" rows.
}

pub data FitNote { part: PartId, years: Years }

pub data Part {
  number: Text,
  description: Text,
  has_own_fits: Bool = false,  // Whether any vehicle has a "fits" row for it.
}

// Some model years of one vehicle.
pub data Span { vehicle: VehicleId, years: Years }
