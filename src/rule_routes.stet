// The routes by which an engineer edits a tenant's rulebook.
import json { Json }
import server/http { Request, Response, SignedIn }
import server/verbs { Verbs }
import ./access
import ./rulebook { Depth }
import ./state { database }

pub fn add_routes(edit router: http.Router<Text>) {
  router.read("GET /settings", show_settings)
  router.write("PUT /settings", put_settings)
}

data Settings is Json { depth: Depth }

fn show_settings(caller: SignedIn<Text>) -> Settings {
  Settings { depth: access.viewer_for(caller).rulebook(database.state()).depth }
}

fn put_settings(caller: SignedIn<Text>, request: Request, settings: Settings) -> Response {
  database.write(request, caller, (state, tx) => {
    viewer = access.writer_for(tx)
    var book = viewer.rulebook(state)
    book.set_depth(settings.depth)
    viewer.save_rulebook(edit state, book)
    http.json_of(200, settings)
  })
}
