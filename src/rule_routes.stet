// The routes by which an engineer edits a tenant's rulebook.
import error
import json { Json }
import server/http { Request, Response, SignedIn }
import server/verbs { Verbs }
import ./access
import ./prefix { Prefix }
import ./rule { Definition, Rule, Source }
import ./rulebook { Depth, Rejection, Rulebook }
import ./segments { Name }
import ./state { database }

pub fn add_routes(edit router: http.Router<Text>) {
  router.read("GET /settings", show_settings)
  router.write("PUT /settings", put_settings)
  router.read("GET /rules", list_rules)
  router.write("PUT /rules/:name", put_rule)
  router.write("DELETE /rules/:name", delete_rule)
}

data Settings is Json { depth: Depth, prefix: Prefix }

fn show_settings(caller: SignedIn<Text>) -> Settings {
  book = access.viewer_for(caller).rulebook(database.state())
  Settings { depth: book.depth, prefix: book.prefix }
}

// A setting that's left out stays as it is. A null is refused, since it may be meant to clear one.
data NewSettings { depth: Depth?, prefix: Prefix? }
NewSettings is Json { null_is_none = false }

fn put_settings(caller: SignedIn<Text>, request: Request, new: NewSettings) -> Response {
  if new.depth is none and new.prefix is none {
    fail error.bad_request("needs a depth, a prefix or both")
  }

  edit_rulebook(caller, request, book => {
    settings = Settings { depth: new.depth else book.depth, prefix: new.prefix else book.prefix }
    book.set_settings(settings.depth, settings.prefix)
    http.json_of(200, settings)
  })
}

data RuleView is Json { name: Text, rank: Int, pattern: Text, template: Text }
data RuleList is Json { revision: Int, rules: List<RuleView> }

fn view_of(name: Str, rule: Rule) -> RuleView {
  Definition { rank, pattern, template } = rule.definition
  RuleView { name, rank, pattern, template }
}

fn list_rules(caller: SignedIn<Text>) -> RuleList {
  book = access.viewer_for(caller).rulebook(database.state())
  rules = book.rules.map((name, rule) => view_of(name, rule))
  RuleList { revision: book.revision, rules: rules.sorted_by(rule => rule.name[..]) }
}

data NewRule is Json { rank: Int, pattern: Source, template: Source }

fn put_rule(caller: SignedIn<Text>, request: Request, name: Str, new: NewRule) -> Response {
  rule_name = parse_name(name)
  NewRule { rank, pattern, template } = new
  rule = Rule(Definition { rank, pattern, template }) catch invalid {
    fail error.with_field(error.bad_request(invalid.message, code: "bad_rule"), invalid.field)
  }

  edit_rulebook(caller, request, book => {
    status: u16 = if book.rules.has(rule_name) { 200 } else { 201 }
    book.put(rule_name, rule)
    http.json_of(status, view_of(name, rule))
  })
}

fn delete_rule(caller: SignedIn<Text>, request: Request, name: Name) -> Response {
  edit_rulebook(caller, request, book => {
    book.remove(name)
    http.empty(204)
  })
}

pub fn parse_name(name: Str) -> Name {
  error.check_field("name", Name.of(name), "must be 1 to 64 of a-z, 0-9 and _")
}

// Reads, edits and saves the caller's rulebook in one change.
pub fn edit_rulebook(
  caller: SignedIn<Text>,
  request: Request,
  make_edit: pure fn(edit Rulebook) -> Response fails Rejection,
) -> Response {
  database.write(request, caller, (state, tx) => {
    viewer = access.writer_for(tx)
    var book = viewer.rulebook(state)
    response = make_edit(edit book) catch rejection { fail error_for(rejection) }
    viewer.save_rulebook(edit state, book)
    response
  })
}

// The vocabularies' routes send an error's sentence, which names the rule that's in the way.
fn error_for(rejection: Rejection) -> error.Error {
  match rejection {
    :too_deep(rule, rule_depth, 0, depth) => error.with_sentence(
      error.conflict(
        "a template with {rule_depth} segments doesn't fit a depth of {depth}",
        code: "too_deep",
      ),
      `the rule {rule} could build {count} segments, which doesn't fit a depth of {depth}`,
      [("rule", Text(rule)), ("count", "{rule_depth}"), ("depth", "{depth}")],
    )
    :too_deep(rule, rule_depth, prefix_depth, depth) => error.with_sentence(
      error.conflict(
        "a template with {rule_depth} segments doesn't fit a depth of {depth} after a prefix with {prefix_depth}",
        code: "too_deep",
      ),
      `the rule {rule} could build {count} segments with the prefix, which doesn't fit a depth of {depth}`,
      [("rule", Text(rule)), ("count", "{prefix_depth + rule_depth}"), ("depth", "{depth}")],
    )
    :missing_vocabulary => error.with_field(
      error.conflict("names a vocabulary that doesn't exist", code: "missing_vocabulary"),
      "pattern",
    )
    :vocabulary_in_use(rule) => error.with_sentence(
      error.conflict("a rule uses this vocabulary", code: "vocabulary_in_use"),
      `the rule {rule} uses this vocabulary`,
      [("rule", Text(rule))],
    )
    :too_many_rules =>
      error.conflict("a tenant may have {rulebook.max_rules} rules", code: "too_many_rules")
    :too_many_vocabularies => error.conflict(
      "a tenant may have {rulebook.max_vocabularies} vocabularies",
      code: "too_many_vocabularies",
    )
    :too_many_spellings => error.conflict(
      "a tenant may have {rulebook.max_spellings} spellings",
      code: "too_many_spellings",
    )
    :no_such_rule => error.not_found("there's no such rule")
    :no_such_vocabulary => error.not_found("there's no such vocabulary")
  }
}
