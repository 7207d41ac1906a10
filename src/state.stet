// The stored data, and the rules that every change to it has to follow.
import server/saved_state { Tx }
import server/store
import ./seats { Member }

pub const clerk_role = 1

pub type State { pub members: store.Table<Text, Member> = store.Table() }
pub State is store.Tables

pub const database = saved_state.Database<State>.new()

pub State is saved_state.Stored {
  // These run after every change, and are proved for every route, including any added later.
  fn rules(before: State, after: State, edit tx: Tx) {
    State { members } = after  // A new table won't compile until it's listed here.

    only_clerks = tx.role >= clerk_role or members.all_changes(before.members, (_, _, _) => false)
    kept_only_clerks = tx.keeps_rule("only a clerk keeps the record", only_clerks)
    proved require kept_only_clerks
  }
}
