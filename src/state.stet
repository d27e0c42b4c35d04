// The stored data, and the rules that every change to it has to pass.
import server/saved_state { Tx }
import server/store
import ./access
import ./plan { Voyage }

pub type State { pub voyages: store.Table<Text, Voyage> = store.Table() }
pub State is store.Tables

pub const database = saved_state.Database<State>.new()

pub State is saved_state.Stored {
  fn rules(before: State, after: State, edit tx: Tx) {
    // A new table won't compile until it's listed here.
    State { voyages } = after

    plans_untouched = voyages.all_changes(before.voyages, (_, _, _) => false)
    tx.guard_rule("only planners change plans", tx.role == access.planner_role or plans_untouched)
  }
}
