// What the routes for rules, vocabularies and settings share.
import error
import server/http { Request, Response, SignedIn }
import ./access
import ./rulebook { Rulebook, TooDeep }
import ./segments { Name }
import ./state { database }

// Reads, edits and saves the caller's rulebook in one change.
pub fn edit_rulebook(
  caller: SignedIn<Text>,
  request: Request,
  make_edit: pure fn(edit Rulebook) -> Response fails error.Error,
) -> Response {
  database.write(request, caller, (state, tx) => {
    viewer = access.writer_for(tx)
    var book = viewer.rulebook(state)
    response = make_edit(edit book)
    viewer.save_rulebook(edit state, book)
    response
  })
}

pub fn parse_name(name: Str) -> Name {
  error.check_field("name", Name.of(name), "must be 1 to 64 of a-z, 0-9 and _")
}

pub fn too_deep_error(too_deep: TooDeep) -> error.Error {
  TooDeep { rule_depth, prefix_depth, depth, .. } = too_deep
  after_prefix: error.Sentence = if prefix_depth == 0 {
    ""
  } else {
    " after a prefix with {prefix_depth}"
  }

  error.conflict(
    "a template with {rule_depth} segments doesn't fit a depth of {depth}{after_prefix}",
    code: "too_deep",
  )
}
