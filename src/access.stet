// Who may see what. A tenant may do anything with their own rows, and nothing with another's.
// Handlers look inside rows only through these functions.

import server/http
import server/private_rows { Private, Reader }
import server/saved_state { Tx }
import ./rulebook { Rulebook }
import ./state { Label, Sighting, State }

// Who is asking. The field is private, so that handlers can't read a row themselves.
pub check Viewer { reader: Reader }

pub fn viewer_for(caller: http.SignedIn<Text>) -> Viewer {
  claim result.reader.owner == caller.id

  Viewer { reader: private_rows.read_as(caller.id) }
}

// Who a change is for, which a handler can't set. Use this inside a change.
pub fn writer_for(tx: Tx) -> Viewer {
  claim result.reader.owner == tx.user_id

  Viewer { reader: private_rows.read_as(tx.user_id) }
}

pub fn Viewer.tenant(self) -> Str { @reader.owner }

// Returns the viewer's rulebook, which is a new one if they've never edited it.
pub fn Viewer.rulebook(self, state: State) -> Rulebook {
  stored = state.rulebooks.get(@tenant()) else return Rulebook()
  stored.read(@reader) else panic("a rulebook is stored under its owner's id")
}

pub fn Viewer.save_rulebook(self, edit state: State, take book: Rulebook) {
  state.rulebooks.put(@tenant(), Private(@tenant(), book))
}

pub fn Viewer.has_label(self, state: State, label: Str) -> Bool {
  state.labels.has((@tenant(), label))
}

// Does nothing if the label is already known.
pub fn Viewer.record_label(self, edit state: State, label: Label, now: Moment) {
  if @has_label(state, label) { return }
  state.labels.insert((@tenant(), label), Private(@tenant(), Sighting { first_seen: now }))
}

pub fn Viewer.forget_label(self, edit state: State, label: Str) {
  state.labels.remove((@tenant(), label))
}

// Returns none if the label is another tenant's. Lists and downloads call this for each row.
pub fn Viewer.read_sighting(self, stored: Private<Sighting>) -> Sighting? {
  claim if result is not none { stored.owner == @reader.owner }

  stored.read(@reader)
}
