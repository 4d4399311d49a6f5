// Reuses each label's outcome until its tenant edits their rulebook. An entry's key has the
// rulebook's revision, so an edit ends all of that tenant's entries at once, even one that's still
// being worked out.
import error
import json { Json }
import tasks
import server/cached
import ./access { Viewer }
import ./mapping { Outcome }
import ./rulebook { Rulebook }
import ./state { Label, State }

data Question is Json { tenant: Text, revision: Int, label: Text }

// One outcome for each label, in order, all under this revision.
pub data Answers { revision: Int, outcomes: List<Outcome> }

pub fn map_labels(viewer: Viewer, state: State, labels: [Text]) -> Answers {
  // Each label is looked up in turn, for this tenant and under the rulebook in this state.
  claim before outcome_of(tenant, book, label) {
    tenant == viewer.tenant()
      and identical(book, viewer.rulebook(state))
      and labels.get(outcome_of.calls.size) == some(label)
  }

  claim if succeeds { result.revision == viewer.rulebook(state).revision }
  claim if succeeds {
    result.outcomes.map(outcome => some(outcome)) == outcome_of.calls.map(call => call.result)
  }

  claim if succeeds { result.outcomes.size == labels.size }

  // No label is a reason to give up. Only running out of time is, or a failure of the cache.
  claim if fails {
    give_way.calls.any(call => call.result is none)
      or outcome_of.calls.any(call => call.result is none)
  }

  book = viewer.rulebook(state)
  var outcomes = List<Outcome>()
  for label in labels {
    give_way()
    outcomes.push(outcome_of(viewer.tenant(), book, label))
  }

  Answers { revision: book.revision, outcomes }
}

// Lets other requests run, and fails if this one is out of time.
fn give_way() {
  if not tasks.yield_now() { fail out_of_time() }
}

fn out_of_time() -> error.Error { error.unavailable("the batch ran out of time") }

fn outcome_of(tenant: Str, book: Rulebook, text: Str) -> Outcome {
  // An entry's key has all that its outcome depends on, since src/state.stet proves that a tenant
  // never has two rulebooks with one revision.
  claim before cached.any_answer<Question, Outcome>(_, _, asked, _) {
    asked.tenant == tenant and asked.revision == book.revision and asked.label == text
  }

  claim if text.size > 255 { succeeds and result is :too_long }
  claim if succeeds and text.size <= 255 {
    any cached.any_answer<Question, Outcome>(_, _, _, _) returned outcome { outcome == result }
  }

  claim if fails {
    cached.any_answer<Question, Outcome>.calls.any(call => call.result is none)
  }

  label = Label.of(text) else return :too_long

  // Entries never go stale, so they only end early to make room for others.
  question = Question { tenant, revision: book.revision, label }
  cached.any_answer("outcomes", forever, question, () => {
    claim if succeeds { result == mapping.map_label(book, label) }
    claim if fails { map_in_slices failed tasks.StopReport { .. } }

    map_in_slices(book, label) catch stop { fail error_for(stop) }
  })
}

// One label can take seconds, so other requests run meanwhile, and tenants take turns.
fn map_in_slices(book: Rulebook, label: Label) -> Outcome fails tasks.StopReport {
  claim if succeeds { result == mapping.map_label(book, label) }

  // It needs no limits but the request's own.
  tasks.isolated_yielding(tasks.Limits {}, forever, () => {
    // So it's only ever stopped from outside.
    claim succeeds
    claim never panics

    mapping.map_label(book, label)
  })
}

fn error_for(stop: tasks.StopReport) -> error.Error {
  match stop.reason {
    :canceled | :cpu | :shutdown => out_of_time()
    :memory | :panic => error.new(500, "mapping a label was stopped")
  }
}
