// The route by which a gateway has a batch of labels mapped and remembered.
import error
import format
import json { Json }
import server/http { Request, Response, SignedIn }
import server/verbs { Verbs }
import ./access
import ./label_view { LabelView, view_of }
import ./mapping_cache { Answers }
import ./state { database, Label, State }

// A full batch of 255-byte labels fits in this, even with every byte written as a JSON escape.
pub const max_batch_bytes = 2_000_000

const gateway_options = http.Options {
  // "_" is a session, and "key" is a gateway's key, which no other route takes.
  caller_kinds: ["_", "key"],
  max_body: max_batch_bytes,
  // A full batch usually takes well under a second. One that's far slower ends here with 503.
  time_limit: 8s,
  // The reply may name 1,000 tied rules for each of 1,000 labels.
  memory: 512 << 20,
}

pub fn add_routes(edit router: http.Router<Text>) {
  router.with(gateway_options, group => group.write("POST /batches", submit_batch))
}

// Any text is taken, so that one label can't hold up the others.
type BatchLabels = List<Text> where it.size <= 1_000
data Batch is Json { labels: BatchLabels }

// `remembered` is false if the label wasn't kept, and is otherwise left out.
data BatchResult { result: format.Flat<LabelView>, remembered: Bool? }
data BatchResults is Json { revision: Int, results: List<BatchResult> }

spec fn marks_left_out(reply: BatchResults, kept: [Bool]) -> Bool {
  reply.results.map(each => each.remembered)
    == kept.map(is_kept => if is_kept { none } else { some(false) })
}

fn submit_batch(caller: SignedIn<Text>, request: Request, batch: Batch) -> Response {
  claim before answer_batch(asker, asked) { asker.id == caller.id and asked.labels == batch.labels }
  claim before http.json_of<BatchResults>(_, sent) {
    any answer_batch(_, _) returned answered { identical(sent, answered) }
  }

  results = answer_batch(caller, batch)

  // Writing a huge reply can take longer than a request may hold its core.
  request.run_time_sliced(() => http.json_of(200, results))
}

// The whole batch is mapped under one revision of the rules. Sending it twice does no harm, so it
// needs no idempotency key, and a repeat is answered under the rules as they are then.
fn answer_batch(caller: SignedIn<Text>, batch: Batch) -> BatchResults {
  claim before mapping_cache.map_labels(asker, _, labels) {
    asker.tenant() == caller.id and labels == batch.labels
  }

  claim if succeeds {
    any mapping_cache.map_labels(_, _, _) returned answers {
      result.revision == answers.revision
        and result.results.size == batch.labels.size
        and answers.outcomes.size == batch.labels.size
        and every index, each in result.results {
          each.result.value.shows(batch.labels[index], answers.outcomes[index])
        }
    }
  }

  // A result is marked just when `remember` didn't keep its label. That's only skipped if every
  // label that isn't too long was already known.
  claim before remember(asker, labels) { asker.id == caller.id and labels == batch.labels }
  claim if succeeds {
    (any remember(_, _) returned kept { marks_left_out(result, kept) })
      or (marks_left_out(result, batch.labels.map(label => label.size <= 255))
        and any mapping_cache.map_labels(asker, saved, _) returned _ {
          every label in batch.labels { label.size > 255 or asker.has_label(saved, label) }
        })
  }

  viewer = access.viewer_for(caller)
  saved = database.state()
  Answers { revision, outcomes } = mapping_cache.map_labels(viewer, saved, batch.labels)

  // Most batches only repeat known labels, and those needn't wait for the disk.
  known = known_labels(viewer, saved, batch.labels)
  keepable = batch.labels.map(text => Label.of(text) is not none)
  kept = if known == keepable { known } else { remember(caller, batch.labels) }

  var results = List<BatchResult>()
  for index, outcome in take outcomes {
    results.push(BatchResult {
      result: format.Flat { value: view_of(batch.labels[index], outcome) },
      remembered: if kept[index] { none } else { false },
    })
  }

  BatchResults { revision, results }
}

// Keeps the new labels that there's room for, and returns whether each label is now known.
fn remember(caller: SignedIn<Text>, labels: [Text]) -> List<Bool> {
  claim never fails error.Error { status: 507, .. }
  claim if succeeds { result.size == labels.size }
  claim before access.Viewer.record_labels(_, _, recorded, _) { recorded == labels }

  // If the change wasn't saved, the answer says which labels were known without it.
  claim if succeeds {
    (any access.Viewer.record_labels(_, _, _, _) returned kept { result == kept })
      or any known_labels(asker, _, asked) returned known {
        asker.tenant() == caller.id and asked == labels and result == known
      }
  }

  database.change(caller, (state, tx) => {
    access.writer_for(tx).record_labels(edit state, labels, tx.now)
  }) catch error.Error { status: 507, .. } {
    known_labels(access.viewer_for(caller), database.state(), labels)
  }
}

fn known_labels(viewer: access.Viewer, state: State, labels: [Text]) -> List<Bool> {
  claim result == labels.map(label => label.size <= 255 and viewer.has_label(state, label))

  labels.map(text => Label.of(text) is some(label) and viewer.has_label(state, label))
}
