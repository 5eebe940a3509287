// The sheet and the spot are in the address, so that a sight can be sent to a friend.
import router
import ./rules/spot { Spot }
import ./rules/town { Sheet }

pub live sheet: Sheet = sheet_in_query() else 1
pub live spot: Spot? = spot_in_query()

fn sheet_in_query() -> Sheet? { Sheet.of(try (try router.query("sheet")).to_int()) }
fn spot_in_query() -> Spot? { Spot.parse(try router.query("at")) }

// Takes out any spot. Only another sheet adds to the history.
pub fn write_sheet(wanted: Sheet) {
  address: Href = "?sheet={wanted}"
  if wanted == @sheet { router.replace(address) } else { router.push(address) }
}

pub fn write_spot(at: Spot) { router.replace("?sheet={@sheet}&at={at.written()}") }
