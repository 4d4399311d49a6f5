// Reuses each label's outcome until its tenant edits their rulebook. An entry's key has the
// rulebook's revision, so an edit ends all of that tenant's entries at once, even one that's still
// being worked out.
import error
import json { Json }
import tasks
import server/cached
import ./access { Viewer }
import ./mapping { Outcome }
import ./state { Label, State }

data Question is Json { tenant: Text, revision: Int, label: Text }

// One outcome for each label, in order, all under this revision.
pub data Answers { revision: Int, outcomes: List<Outcome> }

pub fn map_labels(viewer: Viewer, state: State, labels: [Label]) -> Answers {
  book = viewer.rulebook(state)
  var outcomes = List<Outcome>()
  for label in labels {
    if not tasks.yield_now() { fail error.unavailable("the batch ran out of time") }

    // Entries never go stale, so they only end early to make room for others.
    question = Question { tenant: viewer.tenant(), revision: book.revision, label }
    outcomes.push(
      cached.any_answer("outcomes", forever, question, () => mapping.map_label(book, label))
    )
  }

  Answers { revision: book.revision, outcomes }
}
