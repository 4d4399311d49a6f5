// The routes by which an engineer edits a tenant's rules.
import error
import json { Json }
import server/http { Request, Response, SignedIn }
import server/verbs { Verbs }
import ./access
import ./rule { Definition, Rule, Source }
import ./rulebook { RuleRejection }
import ./rulebook_edits { edit_rulebook, parse_name, too_deep_error }
import ./segments { Name }
import ./state { database }

pub fn add_routes(edit router: http.Router<Text>) {
  router.read("GET /rules", list_rules)
  router.write("PUT /rules/:name", put_rule)
  router.write("DELETE /rules/:name", delete_rule)
}

data RuleView is Json { name: Text, rank: Int, pattern: Text, template: Text }
data RuleList is Json { revision: Int, rules: List<RuleView> }

fn view_of(name: Str, rule: Rule) -> RuleView {
  Definition { rank, pattern, template } = rule.definition
  RuleView { name, rank, pattern, template }
}

fn list_rules(caller: SignedIn<Text>) -> RuleList {
  book = access.viewer_for(caller).rulebook(database.state())
  rules = book.rules.map((name, rule) => view_of(name, rule))
  RuleList { revision: book.revision, rules: rules.sorted_by(rule => rule.name[..]) }
}

data NewRule is Json { rank: Int, pattern: Source, template: Source }

fn put_rule(caller: SignedIn<Text>, request: Request, name: Str, new: NewRule) -> Response {
  rule_name = parse_name(name)
  NewRule { rank, pattern, template } = new
  rule = Rule(Definition { rank, pattern, template }) catch invalid {
    fail error.with_field(error.bad_request(invalid.message, code: "bad_rule"), invalid.field)
  }

  edit_rulebook(caller, request, book => {
    status: u16 = if book.rules.has(rule_name) { 200 } else { 201 }
    book.put(rule_name, rule) catch rejection { fail error_for(rejection) }
    http.json_of(status, view_of(name, rule))
  })
}

fn delete_rule(caller: SignedIn<Text>, request: Request, name: Name) -> Response {
  edit_rulebook(caller, request, book => {
    book.remove(name) catch rejection { fail error_for(rejection) }
    http.empty(204)
  })
}

fn error_for(rejection: RuleRejection) -> error.Error {
  match rejection {
    :too_deep(too_deep) => too_deep_error(too_deep)
    :missing_vocabulary => error.with_field(
      error.conflict("names a vocabulary that doesn't exist", code: "missing_vocabulary"),
      "pattern",
    )
    :too_many_rules =>
      error.conflict("a tenant may have {rulebook.max_rules} rules", code: "too_many_rules")
    :no_such_rule => error.not_found("there's no such rule")
  }
}
