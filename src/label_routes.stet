// The routes that list and forget the labels that a tenant's batches have left.
import format
import json { Json }
import server/http { Request, Response, SignedIn }
import server/verbs { Verbs }
import ./access
import ./batch_routes { max_batch_bytes }
import ./label_view { LabelView, view_of }
import ./mapping
import ./rulebook { Rulebook }
import ./state { database, Label, Sighting, State }

pub fn add_routes(edit router: http.Router<Text>) {
  router.with(http.Options { max_body: max_batch_bytes }, group => {
    group.write("POST /labels/forget", forget_labels)
  })

  // Finding a page of refusals may take mapping all of a tenant's labels.
  router.with(http.Options { slow: :finish }, group => group.read("GET /labels", list_labels))
}

type PageSize = Int where 1 <= it <= 1_000
data Wanted is http.Query { refused: Bool = false, from: Text = "", limit: PageSize = 100 }
data KnownLabel { result: format.Flat<LabelView>, first_seen: Moment }
data LabelPage { revision: Int, labels: List<KnownLabel>, next: Text? }
LabelPage is Json

// Shows an engineer what the labels that gateways have sent map to under today's rules.
fn list_labels(caller: SignedIn<Text>, request: Request, wanted: Wanted) -> LabelPage {
  database.read(request, state => {
    claim before listed(used, _, _, only_refused) {
      identical(used, access.viewer_for(caller).rulebook(state)) and only_refused == wanted.refused
    }

    viewer = access.viewer_for(caller)
    book = viewer.rulebook(state)
    page = viewer.page_of_labels(state, wanted.from, wanted.limit, (label, sighting) => {
      listed(book, label, sighting, wanted.refused)
    })

    LabelPage { revision: book.revision, labels: page.items, next: page.next }
  })
}

// Returns none if the list leaves this label out.
fn listed(book: Rulebook, label: Str, sighting: Sighting, only_refused: Bool) -> KnownLabel? {
  claim (result is none) == (only_refused and mapping.map_label(book, label) is :mapped(_, _))
  claim if result is some(known) {
    known.result.value.shows(label, mapping.map_label(book, label))
  }

  outcome = mapping.map_label(book, label)
  if only_refused and outcome is :mapped(_, _) { return none }
  KnownLabel {
    result: format.Flat { value: view_of(label, outcome) },
    first_seen: sighting.first_seen,
  }
}

type UnwantedLabels = List<Label> where it.size <= 1_000
data Unwanted is Json { labels: UnwantedLabels }

fn forget_labels(caller: SignedIn<Text>, request: Request, unwanted: Unwanted) -> Response {
  database.write(request, caller, (state, tx) => {
    writer = access.writer_for(tx)
    for label in unwanted.labels { writer.forget_label(edit state, label) }
    http.empty(204)
  })
}
