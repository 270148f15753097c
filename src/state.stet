// The stored data, and the rules that every change to it has to pass.
import server/saved_state { Tx }
import server/store
import ./access
import ./site { Site }

pub type State { pub sites: store.Table<Text, Site> = store.Table() }
pub State is store.Tables

pub const database = saved_state.Database<State>.new()

pub State is saved_state.Stored {
  fn rules(before: State, after: State, edit tx: Tx) {
    State { sites } = after  // A new table won't compile until it's listed here.

    only_curators = sites.all_changes(before.sites, (_, _, _) => access.is_curator(tx))
    tx.guard_rule("only a curator changes a site", only_curators)
  }
}
