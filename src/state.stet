// The stored data, and the rules that every change to it has to pass.
import server/saved_state { Tx }
import server/store
import ./access { Role }
import ./power { PowerTable }

pub data Turbine { power_table: PowerTable }

pub type State { pub turbines: store.Table<Text, Turbine> = store.Table() }
pub State is store.Tables

pub const database = saved_state.Database<State>.new()

pub State is saved_state.Stored {
  fn rules(before: State, after: State, edit tx: Tx) {
    // A new table won't compile until it's listed here.
    State { turbines } = after

    by_planner = turbines.all_changes(before.turbines, (_, _, _) => tx.role == Role.planner.number)
    tx.guard_rule("only a planner changes a power table", by_planner)

    tx.guard_rule(
      "the farm has at most 500 turbines",
      turbines.size() <= 500,
      message: "The farm already has 500 turbines.",
    )
  }
}
