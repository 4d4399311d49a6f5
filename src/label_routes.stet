// The routes that take a tenant's labels and say what they map to.
import error
import format
import json { Json }
import server/http { Request, Response, SignedIn }
import server/verbs { Verbs }
import ./access
import ./mapping { Outcome }
import ./mapping_cache { Answers }
import ./rulebook { Rulebook }
import ./state { database, Label, Sighting, State }

// A full batch of 255-byte labels fits in this, even with every byte written as a JSON escape.
const max_batch_bytes = 2_000_000

const gateway_options = http.Options {
  // "_" is a session, and "key" is a gateway's key, which no other route takes.
  caller_kinds: ["_", "key"],
  max_body: max_batch_bytes,
  // A full batch usually takes well under a second. One that's far slower ends here with 503.
  time_limit: 8s,
  // The reply may name 1,000 tied rules for each of 1,000 labels.
  memory: 512 << 20,
}

pub fn add_routes(edit router: http.Router<Text>) {
  router.with(gateway_options, group => group.write("POST /batches", submit_batch))
  router.with(http.Options { max_body: max_batch_bytes }, group => {
    group.write("POST /labels/forget", forget_labels)
  })

  // Finding a page of refusals may take mapping all of a tenant's labels.
  router.with(http.Options { slow: :finish }, group => group.read("GET /labels", list_labels))
}

// It has an identifier, or else the reason why the label was refused.
data LabelView is Json { label: Text, identifier: Text?, reason: Reason?, rules: List<Text> }
type Reason = conflict | no_match | too_long

spec fn LabelView.shows(self, label: Str, outcome: Outcome) -> Bool {
  @label == label and match outcome {
    :mapped(identifier, rules) =>
      @identifier == some(identifier) and @reason is none and @rules == rules
    :conflict(rules) => @identifier is none and @reason is some(:conflict) and @rules == rules
    :no_match => @identifier is none and @reason is some(:no_match) and @rules.is_empty()
    :too_long => @identifier is none and @reason is some(:too_long) and @rules.is_empty()
  }
}

fn view_of(label: Str, take outcome: Outcome) -> LabelView {
  claim result.shows(label, outcome)

  match take outcome {
    :mapped(identifier, rules) => LabelView { label, identifier, reason: none, rules }
    :conflict(rules) => LabelView { label, identifier: none, reason: :conflict, rules }
    :no_match => LabelView { label, identifier: none, reason: :no_match, rules: [] }
    :too_long => LabelView { label, identifier: none, reason: :too_long, rules: [] }
  }
}

// Any text is taken, so that one label can't hold up the others.
type BatchLabels = List<Text> where it.size <= 1_000
data Batch is Json { labels: BatchLabels }

// `remembered` is false if the label wasn't kept, and is otherwise left out.
data BatchResult { result: format.Flat<LabelView>, remembered: Bool? }
data BatchResults is Json { revision: Int, results: List<BatchResult> }

spec fn marks_left_out(reply: BatchResults, kept: [Bool]) -> Bool {
  reply.results.map(each => each.remembered)
    == kept.map(is_kept => if is_kept { none } else { some(false) })
}

fn submit_batch(caller: SignedIn<Text>, request: Request, batch: Batch) -> Response {
  claim before answer_batch(asker, asked) { asker.id == caller.id and asked.labels == batch.labels }
  claim before http.json_of<BatchResults>(_, sent) {
    any answer_batch(_, _) returned answered { identical(sent, answered) }
  }

  results = answer_batch(caller, batch)

  // Writing a huge reply can take longer than a request may hold its core.
  request.run_time_sliced(() => http.json_of(200, results))
}

// The whole batch is mapped under one revision of the rules. Sending it twice does no harm, so it
// needs no idempotency key, and a repeat is answered under the rules as they are then.
fn answer_batch(caller: SignedIn<Text>, batch: Batch) -> BatchResults {
  claim before mapping_cache.map_labels(asker, _, labels) {
    asker.tenant() == caller.id and labels == batch.labels
  }

  claim if succeeds {
    any mapping_cache.map_labels(_, _, _) returned answers {
      result.revision == answers.revision
        and result.results.size == batch.labels.size
        and answers.outcomes.size == batch.labels.size
        and every index, each in result.results {
          each.result.value.shows(batch.labels[index], answers.outcomes[index])
        }
    }
  }

  // A result is marked just when `remember` didn't keep its label. That's only skipped if every
  // label that isn't too long was already known.
  claim before remember(asker, labels) { asker.id == caller.id and labels == batch.labels }
  claim if succeeds {
    (any remember(_, _) returned kept { marks_left_out(result, kept) })
      or (marks_left_out(result, batch.labels.map(label => label.size <= 255))
        and any mapping_cache.map_labels(asker, saved, _) returned _ {
          every label in batch.labels { label.size > 255 or asker.has_label(saved, label) }
        })
  }

  viewer = access.viewer_for(caller)
  saved = database.state()
  has_new_labels = batch.labels.any(text => {
    Label.of(text) is some(label) and not viewer.has_label(saved, label)
  })

  Answers { revision, outcomes } = mapping_cache.map_labels(viewer, saved, batch.labels)

  // Most batches only repeat known labels, and those needn't wait for the disk.
  kept = if has_new_labels {
    remember(caller, batch.labels)
  } else {
    batch.labels.map(text => Label.of(text) is not none)
  }

  var results = List<BatchResult>()
  for index, outcome in take outcomes {
    results.push(BatchResult {
      result: format.Flat { value: view_of(batch.labels[index], outcome) },
      remembered: if kept[index] { none } else { false },
    })
  }

  BatchResults { revision, results }
}

// Keeps the new labels that there's room for, and returns whether each label is now known.
fn remember(caller: SignedIn<Text>, labels: [Text]) -> List<Bool> {
  claim never fails error.Error { status: 507, .. }
  claim if succeeds { result.size == labels.size }
  claim before access.Viewer.record_labels(_, _, recorded, _) { recorded == labels }

  // If the change wasn't saved, the answer says which labels were known without it.
  claim if succeeds {
    (any access.Viewer.record_labels(_, _, _, _) returned kept { result == kept })
      or any known_labels(asker, _, asked) returned known {
        asker.tenant() == caller.id and asked == labels and result == known
      }
  }

  database.change(caller, (state, tx) => {
    access.writer_for(tx).record_labels(edit state, labels, tx.now)
  }) catch error.Error { status: 507, .. } {
    known_labels(access.viewer_for(caller), database.state(), labels)
  }
}

fn known_labels(viewer: access.Viewer, state: State, labels: [Text]) -> List<Bool> {
  claim result == labels.map(label => label.size <= 255 and viewer.has_label(state, label))

  labels.map(text => Label.of(text) is some(label) and viewer.has_label(state, label))
}

type PageSize = Int where 1 <= it <= 1_000
data Wanted is http.Query { refused: Bool = false, from: Text = "", limit: PageSize = 100 }
data KnownLabel { result: format.Flat<LabelView>, first_seen: Moment }
data LabelPage { revision: Int, labels: List<KnownLabel>, next: Text? }
LabelPage is Json

// Shows an engineer what the labels that gateways have sent map to under today's rules.
fn list_labels(caller: SignedIn<Text>, request: Request, wanted: Wanted) -> LabelPage {
  database.read(request, state => {
    claim before listed(used, _, _, only_refused) {
      identical(used, access.viewer_for(caller).rulebook(state)) and only_refused == wanted.refused
    }

    viewer = access.viewer_for(caller)
    book = viewer.rulebook(state)
    page = viewer.page_of_labels(state, wanted.from, wanted.limit, (label, sighting) => {
      listed(book, label, sighting, wanted.refused)
    })

    LabelPage { revision: book.revision, labels: page.items, next: page.next }
  })
}

// Returns none if the list leaves this label out.
fn listed(book: Rulebook, label: Str, sighting: Sighting, only_refused: Bool) -> KnownLabel? {
  claim (result is none) == (only_refused and mapping.map_label(book, label) is :mapped(_, _))
  claim if result is some(known) {
    known.result.value.shows(label, mapping.map_label(book, label))
  }

  outcome = mapping.map_label(book, label)
  if only_refused and outcome is :mapped(_, _) { return none }
  KnownLabel {
    result: format.Flat { value: view_of(label, outcome) },
    first_seen: sighting.first_seen,
  }
}

type UnwantedLabels = List<Label> where it.size <= 1_000
data Unwanted is Json { labels: UnwantedLabels }

fn forget_labels(caller: SignedIn<Text>, request: Request, unwanted: Unwanted) -> Response {
  database.write(request, caller, (state, tx) => {
    writer = access.writer_for(tx)
    for label in unwanted.labels { writer.forget_label(edit state, label) }
    http.empty(204)
  })
}
