// The routes for a deposit's pits.
import json { Json }
import sql { Row }
import server/db { Tx }
import server/db_group
import server/http { Created, SignedIn }
import server/row_ids { Id }
import server/verbs { Verbs }
import ./access { Pits, Volcanologist }
import ./deposits
import ./measures { Position, Thickness }
import ./survey { Pit, PitRow, Reason, Survey }

pub fn add_routes(edit router: http.Router<Text>) {
  router.query("GET /deposits/:deposit_id/pits", list_pits)
  router.change("POST /deposits/:deposit_id/pits", add_pit)
  router.change("PUT /deposits/:deposit_id/pits/:id", correct_pit)
  router.change("DELETE /deposits/:deposit_id/pits/:id", remove_pit)
  router.change("PUT /deposits/:deposit_id/pits/:id/aside", set_aside)
  router.change("DELETE /deposits/:deposit_id/pits/:id/aside", bring_back)
}

pub data SavedPit is Json, Row {
  id: Id<Pits>,
  label: Text,
  position: Position,
  thickness_mm: Thickness,
  aside_reason: Text?,
}

fn SavedPit.new(id: Int, row: PitRow?) -> SavedPit {
  PitRow { pit, aside_reason } = row else panic("only a removal leaves no pit")
  SavedPit {
    id: Id<Pits>(id),
    label: pit.label,
    position: pit.position,
    thickness_mm: pit.thickness_mm,
    aside_reason,
  }
}

pub fn SavedPit.is_aside(self) -> Bool { @aside_reason is not none }

pub fn SavedPit.contributes(self) -> Bool { @thickness_mm > 0 and not @is_aside() }

// Returns all of a deposit's pits, in the order of their ids.
pub fn load(caller: SignedIn<Text>, edit tx: Tx, deposit_id: Int) -> List<SavedPit> {
  tx.all<SavedPit>("""
    select * from {access.readable_pits(caller)} where deposit_id = {deposit_id} order by id
    """)
}

data PitList is Json { items: List<SavedPit> }

fn list_pits(caller: SignedIn<Text>, edit tx: Tx, deposit_id: Int) -> PitList {
  deposit = deposits.load(caller, edit tx, deposit_id)
  PitList { items: load(caller, edit tx, deposit.id.value) }
}

fn add_pit(caller: Volcanologist, edit tx: Tx, deposit_id: Int, pit: Pit) -> Created<SavedPit> {
  id = db_group.next_id(edit tx, "pit (id)")
  row = survey.update(edit tx, caller, deposit_id, id, (locked, own) => locked.add(own, pit))
  Created(SavedPit(id, row))
}

fn correct_pit(caller: Volcanologist, edit tx: Tx, deposit_id: Int, id: Int, pit: Pit) -> SavedPit {
  row = survey.update(edit tx, caller, deposit_id, id, (locked, own) => locked.correct(own, pit))
  SavedPit(id, row)
}

data Aside is Json { reason: Reason }

fn set_aside(
  caller: Volcanologist,
  edit tx: Tx,
  deposit_id: Int,
  id: Int,
  aside: Aside,
) -> SavedPit {
  row = survey.update(edit tx, caller, deposit_id, id, (locked, own) => {
    locked.set_aside_reason(own, aside.reason)
  })

  SavedPit(id, row)
}

fn bring_back(caller: Volcanologist, edit tx: Tx, deposit_id: Int, id: Int) -> SavedPit {
  row = survey.update(edit tx, caller, deposit_id, id, (locked, own) => {
    locked.set_aside_reason(own, none)
  })

  SavedPit(id, row)
}

// This is the correction for a pit that was recorded in the wrong deposit.
fn remove_pit(caller: Volcanologist, edit tx: Tx, deposit_id: Int, id: Int) {
  _ = survey.update(edit tx, caller, deposit_id, id, Survey.remove)
}
