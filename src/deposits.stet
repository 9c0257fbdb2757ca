// Deposits, and their routes.
import error
import json { Json }
import sql { Row }
import server/db { Page, Tx }
import server/http { Created, SignedIn }
import server/owned
import server/row_ids { Id }
import server/verbs { Verbs }
import ./access { Deposits, Volcanologist }
import ./measures { Contours, Position }

pub fn add_routes(edit router: http.Router<Text>) {
  router.change("POST /deposits", add_deposit)
  router.read("GET /deposits", list_deposits)
  router.query("GET /deposits/:deposit_id", load)
}

// The fit has six unknowns, so fewer pits can't settle it.
const least_required_pits = 6
pub const max_pits = 5_000

pub type RequiredPits = Int where least_required_pits <= it <= max_pits
type Name = Text where 1 <= it.char_count() <= 200

pub data Deposit is Json, Row {
  id: Id<Deposits>,
  name: Text,
  vent: Position,
  required_pits: RequiredPits,
  contours_mm: Contours,
}

data NewDeposit is Json {
  name: Name,
  vent: Position,
  required_pits: RequiredPits = least_required_pits,
  contours_mm: Contours,
}

fn add_deposit(caller: Volcanologist, edit tx: Tx, new: NewDeposit) -> Created<Deposit> {
  Created(
    tx.execute_one<Deposit>("""
      insert into {access.writable_deposits(caller)}
        (name, easting_m, northing_m, required_pits, contours_mm)
      values (
        {new.name}, {new.vent.easting_m}, {new.vent.northing_m}, {new.required_pits},
        {new.contours_mm}::numeric[])
      on conflict (name) do nothing returning *
      """)
      else fail error.conflict("Another deposit has that name.", code: "name_taken")
  )
}

fn list_deposits(caller: SignedIn<Text>, paging: owned.Wanted<100>) -> Page<Deposit> {
  db.page<Deposit>(access.readable_deposits(caller), "id", paging.page())
}

pub fn load(caller: SignedIn<Text>, edit tx: Tx, deposit_id: Int) -> Deposit {
  error.found(tx.find<Deposit>(access.readable_deposits(caller), deposit_id))
}
