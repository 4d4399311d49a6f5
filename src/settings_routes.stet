// The routes for a tenant's depth and prefix.
import error
import json { Json }
import server/http { Request, Response, SignedIn }
import server/verbs { Verbs }
import ./access
import ./prefix { Prefix }
import ./rulebook { Depth }
import ./rulebook_edits { edit_rulebook, too_deep_error }
import ./state { database }

pub fn add_routes(edit router: http.Router<Text>) {
  router.read("GET /settings", show_settings)
  router.write("PUT /settings", put_settings)
}

data Settings is Json { depth: Depth, prefix: Prefix }

fn show_settings(caller: SignedIn<Text>) -> Settings {
  book = access.viewer_for(caller).rulebook(database.state())
  Settings { depth: book.depth, prefix: book.prefix }
}

// A setting that's left out stays as it is. A null is refused, since it may be meant to clear one.
data NewSettings { depth: Depth?, prefix: Prefix? }
NewSettings is Json { null_is_none = false }

fn put_settings(caller: SignedIn<Text>, request: Request, new: NewSettings) -> Response {
  if new.depth is none and new.prefix is none {
    fail error.bad_request("needs a depth, a prefix or both")
  }

  edit_rulebook(caller, request, book => {
    settings = Settings { depth: new.depth else book.depth, prefix: new.prefix else book.prefix }
    book.set_settings(settings.depth, settings.prefix) catch too_deep {
      fail too_deep_error(too_deep)
    }

    http.json_of(200, settings)
  })
}
