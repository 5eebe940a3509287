// A tab remembers each sheet's corrections, so that they outlast a reload or a change of sheet.
import json
import ./rules/ride { Ride }
import ./rules/spot { Spot }
import ./rules/town { Sheet }

fn key_of(sheet: Sheet) -> Text { "sheet-{sheet}" }

// The corrections come from the tab, and only the bicycle's place comes from the spot.
pub fn load(sheet: Sheet, spot: Spot?) -> Ride {
  var ride = saved_ride(sheet)
  if spot is some(at) { ride.park_at(at) }
  ride
}

// What's stored may have been changed by hand. If it can't be read, the sheet starts afresh.
fn saved_ride(sheet: Sheet) -> Ride {
  text = Storage.get(:tab, key_of(sheet)) else return Ride(sheet)
  corrected = json.decode<List<Int>>(text) catch _ { return Ride(sheet) }
  Ride.resumed(sheet, corrected)
}

// Stores all of the ride's corrections, and returns false if the browser won't have them.
pub fn keep(ride: Ride) -> Bool {
  Storage.set(:tab, key_of(ride.town.sheet), json.encode(ride.corrected_at.keys()))
}

pub fn forget(sheet: Sheet) { _ = Storage.set(:tab, key_of(sheet), none) }
