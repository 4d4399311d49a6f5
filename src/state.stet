// The stored data, and the rules that every change to it follows. A tenant is a member, and has
// that member's id.
import server/private_rows { Private }
import server/saved_state { Tx }
import server/store
import ./rulebook { Rulebook }

pub const max_labels = 100_000

// A label exactly as its controller spells it.
pub type Label = Text where it.size <= 255

pub data Sighting { first_seen: Moment }

pub type State {
  // By tenant. A tenant has no row until their first edit.
  pub rulebooks: store.Table<Text, Private<Rulebook>> = store.Table(),
  // By tenant and label. What a label maps to isn't stored, since it follows from the rules.
  pub labels: store.Table<(Text, Text), Private<Sighting>> = store.Table(),
}

pub State is store.Tables

pub const database = saved_state.Database<State>.new()

// Deletes some of a removed member's data, and returns true if there's more. The library calls it
// as that member.
pub fn State.remove_member(edit self, edit tx: Tx, _member_id: Str) -> Bool {
  State { rulebooks: _, labels: _ } = self  // A new table won't compile until it's listed here.
  if tx.members.get(tx.user_id) is not none { panic("a member is removed before their data is") }

  @rulebooks.remove(tx.user_id)
  _ = @labels.remove_range(:under(tx.user_id), limit: 1_000)
  @labels.count_under(tx.user_id) > 0
}

pub State is saved_state.Stored {
  keeps_members = true

  // This runs after every change, whichever route made it. If a rule is broken, nothing is saved.
  fn rules(before: State, after: State, edit tx: Tx) {
    State { rulebooks, labels } = after  // A new table won't compile until it's listed here.

    only_own_rulebook = rulebooks.all_changes(before.rulebooks, (tenant, _, row) => {
      tenant == tx.user_id and (row is none or row?.owner == tenant)
    })

    kept_own_rulebook =
      tx.keeps_rule("a tenant can change only their own rulebook", only_own_rulebook)
    proved require kept_own_rulebook

    // Cached mappings are found by revision, so an edit that kept it would leave them in use.
    revision_rises = rulebooks.all_changes(before.rulebooks, (tenant, old_row, new_row) => {
      reader = private_rows.read_as(tenant)
      old_revision = old_row?.read(reader)?.revision else Rulebook().revision
      match new_row {
        some(row) => row.read(reader) is some(book) and book.revision > old_revision
        none => tx.members.get(tenant) is none  // Otherwise the count would start again.
      }
    })

    kept_revision_rises =
      tx.keeps_rule("every edit of a rulebook raises its revision", revision_rises)
    proved require kept_revision_rises

    only_own_labels = labels.all_changes(before.labels, ((tenant, _), _, row) => {
      tenant == tx.user_id and (row is none or row?.owner == tenant)
    })

    kept_own_labels = tx.keeps_rule("a tenant can change only their own labels", only_own_labels)
    proved require kept_own_labels

    within_quota = labels.count_under(tx.user_id) <= max_labels
    tx.guard_rule("a tenant has at most 100,000 labels", within_quota)

    // Every route keeps within that by itself, so a full tenant's request is never failed by it.
    was_within_quota = before.labels.count_under(tx.user_id) <= max_labels
    proved require within_quota or not was_within_quota
  }
}
