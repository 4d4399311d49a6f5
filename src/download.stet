// The finished mapping, as CSV for the analytics team.
import csv
import server/exports
import server/http { SignedIn }
import server/sheets
import server/verbs { Verbs }
import ./access
import ./mapping
import ./state { database }

// Mapping 100,000 long labels under 1,000 rules takes more than an export's usual 5 s. Other
// requests still get their turns meanwhile.
const options = http.Options { ..exports.long, cpu: 60s }

pub fn add_routes(edit router: http.Router<Text>) {
  router.with(options, group => group.stream("GET /mapping.csv", send_mapping))
}

// A label comes from a controller, and may look like a formula. So unless `exact` is set, a cell
// that a spreadsheet would run or change gets a ' before it.
data Wanted is http.Query { exact: Bool = false }

// It has a row for each known label that's mapped, under the rules as they were when it began.
fn send_mapping(caller: SignedIn<Text>, edit out: http.Stream, wanted: Wanted) {
  var sheet = if wanted.exact {
    csv.Writer.for_programs(',')
  } else {
    csv.Writer.for_people(',', [:words, :words])
  }

  sheet.write_row(["label", "identifier"])
  viewer = access.viewer_for(caller)
  saved = database.state()
  book = viewer.rulebook(saved)
  sheets.send(
    database.upload_folder().path,
    caller.id,
    exports.File { name: "mapping.csv" },
    take sheet,
    saved,
    (state, rows) => rows.of(
      state.labels.all().under(viewer.tenant()),
      ((_, label), stored, cells) => {
        if viewer.read_sighting(stored) is none { return }
        if mapping.map_label(book, label) is :mapped(identifier, _) {
          cells.write_cell(label)
          cells.write_cell(identifier)
        }
      },
    ),
    () => database.members().get(caller.id) is some(member) and not member.disabled,
    edit out,
  )
}
