// A deposit's pits as one value, and the changes that can be made to them.
import error
import json { Json }
import sql { Row }
import server/db { Tx }
import server/db_group
import ./access { Volcanologist }
import ./deposits { RequiredPits, max_pits }
import ./measures { Position, Thickness }

// The pit's name in the field notes.
type Label = Text where 1 <= it.char_count() <= 100

pub data Pit is Json, Row { label: Label, position: Position, thickness_mm: Thickness }

pub type Reason = Text where 1 <= it.char_count() <= 200

// A pit is aside just while it has a reason. That's no part of `Pit`, so a correction can't send
// it.
pub data PitRow is Row { pit: Pit, aside_reason: Reason? }

// A change only needs to know that the deposit exists, but a row has to have a column.
data DepositRow is Row { required_pits: RequiredPits }

pub type Survey { deposit: DepositRow? = none, pits: Map<Int, PitRow> = Map() }

fn Survey.tables(edit self, edit tables: db_group.Tables) {
  tables.row("deposit (id)", edit @deposit)
  tables.rows("pit (deposit_id, id)", edit @pits)
}

fn Survey.is_valid(self) -> Bool { @pits.size <= max_pits }

// Locks a deposit with its pits until the transaction ends, and saves what `change` does to the one
// pit whose id it's given. Returns that pit as it's now stored, or none if it was removed.
pub fn update(
  edit tx: Tx,
  _: Volcanologist,
  deposit_id: Int,
  pit_id: Int,
  change: pure fn(edit Survey, Int) fails error.Error,
) -> PitRow? {
  key = db_group.key(["{deposit_id}"])
  (_, saved) = db_group.update(edit tx, key, Survey {}, Survey.tables, Survey.is_valid, survey => {
    if survey.deposit is none { fail error.not_found() }
    keep_rules(edit survey, pit_id, change)
  })

  copy try saved.pits.get(pit_id)
}

spec fn Survey.has_distinct_labels(self) -> Bool {
  every id, row in @pits {
    every other_id, other in @pits { id == other_id or row.pit.label != other.pit.label }
  }
}

// These are proved for each change that the program passes, so they cover routes that are added.
fn keep_rules(
  edit survey: Survey,
  pit_id: Int,
  change: pure fn(edit Survey, Int) fails error.Error,
) {
  // Work on one pit never loses, adds or changes another, and never changes the deposit.
  claim every other: Int {
    other == pit_id or survey.pits.get(other) == (old survey).pits.get(other)
  }

  claim survey.deposit == (old survey).deposit

  claim if (old survey).has_distinct_labels() { survey.has_distinct_labels() }
  claim if (old survey).pits.size <= 5_000 { survey.pits.size <= 5_000 }

  change(edit survey, pit_id)
}

// Refusing a label that's in use keeps a pit that's sent twice from being counted twice.
pub fn Survey.add(edit self, id: Int, pit: Pit) {
  require not @pits.has(id)

  claim succeeds
    == ((old @pits).size < max_pits
      and every _, other in old @pits { other.pit.label != pit.label })
  claim if succeeds { @pits.get(id) == some(PitRow { pit, aside_reason: none }) }
  claim every other: Int { other == id or @pits.get(other) == (old @pits).get(other) }

  if @pits.any((_, other) => other.pit.label == pit.label) { fail label_taken() }
  if @pits.size >= max_pits {
    fail error.conflict("This deposit can't have any more pits.", code: "too_many_pits")
  }

  @pits[id] = PitRow { pit, aside_reason: none }
}

pub fn Survey.correct(edit self, id: Int, pit: Pit) {
  claim succeeds
    == ((old @pits).has(id)
      and every other_id, other in old @pits { other_id == id or other.pit.label != pit.label })
  claim if succeeds { @pits.get(id) == some(PitRow { ..(old @pits)[id], pit }) }
  claim every other: Int { other == id or @pits.get(other) == (old @pits).get(other) }

  if not @pits.has(id) { fail error.not_found() }
  if @pits.any((other_id, other) => other_id != id and other.pit.label == pit.label) {
    fail label_taken()
  }

  @pits[id].pit = pit
}

// With no reason, it brings the pit back.
pub fn Survey.set_aside_reason(edit self, id: Int, aside_reason: Reason?) {
  claim succeeds == (old @pits).has(id)
  claim if succeeds {
    @pits.get(id) == some(PitRow { ..(old @pits)[id], aside_reason })
  }

  claim every other: Int { other == id or @pits.get(other) == (old @pits).get(other) }

  edit row = @pits.get(id) else fail error.not_found()
  row.aside_reason = aside_reason
}

pub fn Survey.remove(edit self, id: Int) {
  claim succeeds == (old @pits).has(id)
  claim not @pits.has(id)
  claim every other: Int { other == id or @pits.get(other) == (old @pits).get(other) }

  if @pits.swap_remove(id) is none { fail error.not_found() }
}

fn label_taken() -> error.Error {
  error.conflict("Another of this deposit's pits has that label.", code: "label_taken")
}
