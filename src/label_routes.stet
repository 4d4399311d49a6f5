// The routes that take a tenant's labels and say what they map to.
import json { Json }
import server/http { Request, SignedIn }
import server/verbs { Verbs }
import ./access
import ./mapping { Outcome }
import ./mapping_cache { Answers }
import ./state { database, Label }

const batch_options = http.Options {
  caller_kinds: ["_", "key"],  // A session or a gateway's key. No other route takes a key.
  max_body: 2_000_000,         // A full batch fits, even with every byte written as a JSON escape.
}

pub fn add_routes(edit router: http.Router<Text>) {
  router.with(batch_options, group => group.write("POST /batches", submit_batch))
}

// It has an identifier, or else the reason why the label was refused.
data LabelView is Json { label: Text, identifier: Text?, reason: Reason?, rules: List<Text> }
type Reason = conflict | no_match

fn view_of(label: Str, take outcome: Outcome) -> LabelView {
  match take outcome {
    :mapped(identifier, rules) => LabelView { label, identifier, reason: none, rules }
    :conflict(rules) => LabelView { label, identifier: none, reason: :conflict, rules }
    :no_match => LabelView { label, identifier: none, reason: :no_match, rules: [] }
  }
}

type BatchLabels = List<Label> where it.size <= 1_000
data Batch is Json { labels: BatchLabels }
data BatchResults is Json { revision: Int, results: List<LabelView> }

// The whole batch is mapped under one revision of the rules. Sending it twice does no harm, so it
// needs no idempotency key, and a repeat is answered under the rules as they are then.
fn submit_batch(caller: SignedIn<Text>, batch: Batch) -> BatchResults {
  viewer = access.viewer_for(caller)
  saved = database.state()
  has_new_labels = batch.labels.any(label => not viewer.has_label(saved, label))
  Answers { revision, outcomes } = mapping_cache.map_labels(viewer, saved, batch.labels)

  // Most batches only repeat known labels, and those needn't wait for the disk.
  if has_new_labels {
    database.change(caller, (state, tx) => {
      writer = access.writer_for(tx)
      for label in batch.labels { writer.record_label(edit state, label, tx.now) }
    })
  }

  var results = List<LabelView>()
  for index, outcome in take outcomes { results.push(view_of(batch.labels[index], outcome)) }
  BatchResults { revision, results }
}
