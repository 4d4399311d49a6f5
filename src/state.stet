// The stored data, and the rules that every change to it follows. A tenant is a member, and has
// that member's id.
import server/private_rows { Private }
import server/saved_state { Tx }
import server/store
import ./rulebook { Rulebook }

pub type State {
  // By tenant. A tenant has no row until their first edit.
  pub rulebooks: store.Table<Text, Private<Rulebook>> = store.Table(),
}

pub State is store.Tables

pub const database = saved_state.Database<State>.new()

// Deletes a removed member's data. The library calls it as that member.
pub fn State.remove_member(edit self, edit tx: Tx, _member_id: Str) {
  State { rulebooks: _ } = self  // A new table won't compile until it's listed here.
  @rulebooks.remove(tx.user_id)
}

pub State is saved_state.Stored {
  keeps_members = true

  // This runs after every change, whichever route made it. If a rule is broken, nothing is saved.
  fn rules(before: State, after: State, edit tx: Tx) {
    State { rulebooks } = after  // A new table won't compile until it's listed here.

    only_own_rulebook = rulebooks.all_changes(before.rulebooks, (tenant, _, row) => {
      tenant == tx.user_id and (row is none or row?.owner == tenant)
    })

    tx.guard_rule("a tenant can change only their own rulebook", only_own_rulebook)
  }
}
