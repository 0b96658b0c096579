// What the calls do with a store in which any cell may be unreadable, each for its own reason.
import ../cellrules { Area, Cell, Outcome, Setting, Sheet, Value }
import ../core/conditions

pub data Unreadable { reason: Int }
pub type Stored = value(Value) | unreadable(Unreadable)

fn fetch(store: Map<Cell, Stored>, cell: Cell) -> Value {
  match store.get(cell) else return :blank {
    :value(value) => value
    :unreadable(failure) => fail failure
  }
}

pub fn resolving_fails_with_its_fetch(
  sheet: Sheet,
  window: Area,
  store: Map<Cell, Stored>,
) -> Map<Cell, Outcome> {
  claim fails == (fetch failed)
  claim every fetch failed failure { fails Unreadable(own) and own == failure }
  claim before fetch(_, _) { fetch never failed }

  sheet.resolve(window, cell => fetch(store, cell))
}

pub fn asking_gives_no_answer_after_a_failure(
  sheet: Sheet,
  window: Area,
  property: Text,
  store: Map<Cell, Stored>,
) -> Map<Cell, Setting> {
  claim if succeeds { conditions.Term.value never failed }

  sheet.resolve_property(window, property, cell => fetch(store, cell))
}
