// Who may see what. A tenant may do anything with their own rows, and nothing with another's.
// Handlers reach the tables only through these functions, which package.stet enforces.

import server/http
import server/private_rows { Private, Reader }
import server/saved_state { Tx }
import server/store
import ./rulebook { Rulebook }
import ./state { Label, max_labels, Sighting, State }

// Who is asking. The field is private, so that handlers can't read a row themselves.
pub check Viewer { reader: Reader }

pub fn viewer_for(caller: http.SignedIn<Text>) -> Viewer {
  claim result.reader.owner == caller.id

  Viewer { reader: private_rows.read_as(caller.id) }
}

// Who a change is for, which a handler can't set. Use this inside a change.
pub fn writer_for(tx: Tx) -> Viewer {
  claim result.reader.owner == tx.user_id

  Viewer { reader: private_rows.read_as(tx.user_id) }
}

pub fn Viewer.tenant(self) -> Str { @reader.owner }

// Returns the viewer's rulebook, which is a new one if they've never edited it.
pub fn Viewer.rulebook(self, state: State) -> Rulebook {
  claim identical(result, state.rulebooks.row(@reader.owner)?.read(@reader) else Rulebook())

  stored = state.rulebooks.get(@tenant()) else return Rulebook()
  stored.read(@reader) else panic("a rulebook is stored under its owner's id")
}

pub fn Viewer.save_rulebook(self, edit state: State, take book: Rulebook) {
  claim identical(@rulebook(state), book)

  state.rulebooks.put(@tenant(), Private(@tenant(), book))
}

pub fn Viewer.has_label(self, state: State, label: Str) -> Bool {
  claim result == (state.labels.row((@reader.owner, label)) is not none)

  state.labels.has((@tenant(), label))
}

spec fn Viewer.label_count(self, state: State) -> Int {
  state.labels.count_in(:under(@reader.owner))
}

// Remembers new labels in order, while there's room. Returns whether each label is now known.
pub fn Viewer.record_labels(self, edit state: State, labels: [Text], now: Moment) -> List<Bool> {
  claim result.size == labels.size
  claim every index, label in labels {
    result[index] == (label.size <= 255 and @has_label(state, label))
  }

  // A label that isn't too long is only left out if there's no room.
  claim every index, label in labels {
    result[index] or label.size > 255 or @label_count(state) >= 100_000
  }

  // It adds no other label, and no known one makes way or has its first sighting changed.
  claim every key: (Text, Text) {
    identical(state.labels.row(key), (old state).labels.row(key))
      or (key.0 == @reader.owner and labels.has(key.1) and (old state).labels.row(key) is none)
  }

  // Counting is slow beside an insert, so it's only done once.
  var count = state.labels.count_under(@tenant()), kept = List<Bool>()
  for done, text in labels {
    invariant kept.size == done and count == @label_count(state)
    invariant every index, label in labels[..done] {
      kept[index] == (label.size <= 255 and state.labels.row((@reader.owner, label)) is not none)
        and (kept[index] or label.size > 255 or count >= max_labels)
    }

    label = Label.of(text) else {
      kept.push(false)
      continue
    }

    is_known = @has_label(state, label)
    has_room = count < max_labels
    if has_room and not is_known {
      state.labels.insert((@tenant(), label), Private(@tenant(), Sighting { first_seen: now }))
      count += 1
    }

    kept.push(is_known or has_room)
  }

  kept
}

pub fn Viewer.forget_label(self, edit state: State, label: Str) {
  claim not @has_label(state, label)
  claim state.labels.differs_only_at(old state.labels, (@reader.owner, label))

  state.labels.remove((@tenant(), label))
}

// Returns all of the viewer's labels, in byte order.
pub fn Viewer.labels(self, state: State) -> List<Text> {
  claim every label: Text {
    result.has(label) == (state.labels.row((@reader.owner, label)) is not none)
  }

  claim result.strictly_sorted((one, another) => one < another)

  state.labels.all().under(@tenant()).keys().map(((_, label)) => copy label)
}

// Returns a page of the viewer's labels, without those for which `to_item` returns none.
pub fn Viewer.page_of_labels<Item: Owned>(
  self,
  state: State,
  cursor: Str,
  limit: Int,
  to_item: fn(Str, Sighting) -> Item?,
) -> store.Page<Item> {
  claim every item in result.items {
    any label: Text {
      state.labels.row((@reader.owner, label))?.read(@reader) is some(sighting)
        and identical(to_item(label, sighting), some(item))
    }
  }

  rows = state.labels.all().under(@tenant())
  rows.page(cursor, limit, ((_, label), stored) => to_item(label, try stored.read(@reader)))
}

// However two states differ in other tenants' rows, the viewer reads the same from both.
pub proof fn others_are_hidden(viewer: Viewer, one: State, another: State, label: Text) {
  spec tenant = viewer.reader.owner

  require identical(one.rulebooks.row(tenant), another.rulebooks.row(tenant))
  require one.rulebooks.row(tenant) is not some(row) or row.owner == tenant  // by `State.rules`
  require every own: Text {
    identical(one.labels.row((tenant, own)), another.labels.row((tenant, own)))
  }

  claim identical(viewer.rulebook(one), viewer.rulebook(another))
  claim viewer.has_label(one, label) == viewer.has_label(another, label)
  claim viewer.labels(one) == viewer.labels(another)

  if viewer.labels(one) returns these and viewer.labels(another) returns those {
    same_members_sorted(these, those, (one_label, other) => one_label < other)
  }
}
