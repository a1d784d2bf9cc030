// Weeks are numbered from this one, which is week 1. A flight counts from the week after its date.

pub const next_week = 2

// Whether a booked flight's date is from today to Sunday, given the week that it counts from.
pub fn flies_this_week(first_week: Int) -> Bool { first_week == next_week }
