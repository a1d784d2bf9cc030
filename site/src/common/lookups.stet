// Finding a figure in what the server has sent.
import ../../../src/flights { Listed }
import ../../../src/sheet { Outlook, Share }

// This is none if the department doesn't use the supply.
pub fn share_of(supply: Outlook, department_id: Str) -> Share? {
  supply.shares.first_where(share => share.department_id == department_id)
}

// How much of a supply a flight was booked with.
pub fn booked_on(flight: Listed, supply_id: Str) -> Int {
  flight.loads.sum(load => if load.supply_id == supply_id { load.booked } else { 0 })
}
