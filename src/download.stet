// The finished mapping, as CSV for the analytics team.
import csv
import server/http { Request, Response, SignedIn }
import server/sheets
import server/verbs { Verbs }
import ./access
import ./mapping
import ./rulebook { Rulebook }
import ./state { database }

// Mapping 100,000 labels under 1,000 rules takes seconds, and the sheet is built in memory. Other
// requests still get their turns meanwhile.
const options = http.Options { time_limit: 60s, cpu: 60s, memory: 512 << 20 }

pub fn add_routes(edit router: http.Router<Text>) {
  router.with(options, group => group.read("GET /mapping.csv", send_mapping))
}

// A label comes from a controller, and may look like a formula. So unless `exact` is set, a cell
// that a spreadsheet would run, or change as a number, gets a ' before it.
data Wanted is http.Query { exact: Bool = false }

// It has a row for each known label that's mapped, under the rules as they were when it began.
fn send_mapping(caller: SignedIn<Text>, request: Request, wanted: Wanted) -> Response {
  database.read(request, state => {
    claim before write_mappings(_, book, labels) {
      identical(book, access.viewer_for(caller).rulebook(state))
        and labels == access.viewer_for(caller).labels(state)
    }

    claim if succeeds { write_mappings.calls.size == 1 }

    viewer = access.viewer_for(caller)
    var sheet = if wanted.exact {
      csv.Writer.for_programs(',')
    } else {
      csv.Writer.for_people(',', [:words, :words])
    }

    sheet.write_row(["label", "identifier"])
    write_mappings(edit sheet, viewer.rulebook(state), viewer.labels(state))
    sheets.download("mapping.csv", sheet)
  })
}

fn write_mappings(edit sheet: csv.Writer, book: Rulebook, labels: [Text]) {
  // Each row is a mapped label with its identifier, and no mapped label is left out.
  claim before csv.Writer.write_row(_, cells) {
    cells is [label, identifier]
      and labels.has(label)
      and mapping.map_label(book, label) is :mapped(built, _)
      and built == identifier
  }

  claim every label in labels {
    if mapping.map_label(book, label) is :mapped(_, _) {
      any csv.Writer.write_row(_, cells) returned _ { cells is [written, _] and written == label }
    }
  }

  for label in labels {
    if mapping.map_label(book, label) is :mapped(identifier, _) {
      sheet.write_row([label, identifier])
    }
  }
}
