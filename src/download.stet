// The finished mapping, as CSV for the analytics team.
import csv
import server/http { Request, Response, SignedIn }
import server/sheets
import server/verbs { Verbs }
import ./access
import ./mapping
import ./state { database }

// Mapping 100,000 labels under 1,000 rules takes seconds, and the sheet is built in memory. Other
// requests still get their turns meanwhile.
const options = http.Options { time_limit: 60s, cpu: 60s, memory: 512 << 20 }

pub fn add_routes(edit router: http.Router<Text>) {
  router.with(options, group => group.read("GET /mapping.csv", send_mapping))
}

// A label comes from a controller, and may look like a formula. So unless `exact` is set, a cell
// that a spreadsheet would run or change gets a ' before it.
data Wanted is http.Query { exact: Bool = false }

// It has a row for each known label that's mapped, under the rules as they were when it began.
fn send_mapping(caller: SignedIn<Text>, request: Request, wanted: Wanted) -> Response {
  database.read(request, state => {
    viewer = access.viewer_for(caller)
    book = viewer.rulebook(state)
    var sheet = if wanted.exact {
      csv.Writer.for_programs(',')
    } else {
      csv.Writer.for_people(',', [:words, :words])
    }

    sheet.write_row(["label", "identifier"])
    for label in viewer.labels(state) {
      if mapping.map_label(book, label) is :mapped(identifier, _) {
        sheet.write_row([label, identifier])
      }
    }

    sheets.download("mapping.csv", sheet)
  })
}
