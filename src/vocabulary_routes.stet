// The routes by which an engineer edits the vocabularies in a tenant's rulebook.
import error
import json { Json }
import server/http { Request, Response, SignedIn }
import server/verbs { Verbs }
import ./access
import ./rulebook { TooDeep, VocabularyRejection }
import ./rulebook_edits { edit_rulebook, parse_name, too_deep_error }
import ./segments { Name }
import ./state { database }
import ./vocabulary { Invalid, Terms, Vocabulary }

pub fn add_routes(edit router: http.Router<Text>) {
  router.with_errors(errors_with_names, group => {
    group.read("GET /vocabularies", list_vocabularies)
    group.write("DELETE /vocabularies/:name", delete_vocabulary)
    group.with(http.Options { max_body: 2_000_000 }, large => {
      large.write("PUT /vocabularies/:name", put_vocabulary)
    })
  })
}

data VocabularyView is Json { name: Text, terms: Terms }
data VocabularyList is Json { revision: Int, vocabularies: List<VocabularyView> }

fn list_vocabularies(caller: SignedIn<Text>) -> VocabularyList {
  book = access.viewer_for(caller).rulebook(database.state())
  views = book.vocabularies.map((name, each) => VocabularyView { name, terms: each.terms })
  VocabularyList { revision: book.revision, vocabularies: views.sorted_by(view => view.name[..]) }
}

data NewVocabulary is Json { terms: Terms }

fn put_vocabulary(
  caller: SignedIn<Text>,
  request: Request,
  name: Str,
  new: NewVocabulary,
) -> Response {
  valid_name = parse_name(name)

  // Splitting a full body into words can take longer than a request may hold its core.
  parsed = request.compute(() => {
    Frozen.of(Vocabulary(new.terms) catch invalid { fail error_for_invalid(invalid) })
  })

  edit_rulebook(caller, request, book => {
    status: u16 = if book.vocabularies.has(valid_name) { 200 } else { 201 }
    book.put_vocabulary(valid_name, parsed) catch rejection { fail error_for(rejection) }
    http.json_of(status, VocabularyView { name, terms: new.terms })
  })
}

fn delete_vocabulary(caller: SignedIn<Text>, request: Request, name: Name) -> Response {
  edit_rulebook(caller, request, book => {
    book.remove_vocabulary(name) catch rejection { fail error_for(rejection) }
    http.empty(204)
  })
}

fn error_for_invalid(invalid: Invalid) -> error.Error {
  match invalid {
    :no_terms =>
      error.with_field(error.bad_request("needs a term", code: "bad_vocabulary"), "terms")
    :bad_term(term, message) =>
      error.with_field(error.bad_request(message, code: "bad_vocabulary"), "terms.{term}")
    :same_words(term, other) => error.with_sentence(
      error.bad_request("two terms have spellings with the same words", code: "bad_vocabulary"),
      `the terms {first} and {second} have spellings with the same words`,
      [("first", other), ("second", term)],
    )
  }
}

fn error_for(rejection: VocabularyRejection) -> error.Error {
  match rejection {
    :too_deep(too_deep) => error_naming_rule(too_deep)
    :vocabulary_in_use(rule) => error.with_sentence(
      error.conflict("a rule uses this vocabulary", code: "vocabulary_in_use"),
      `the rule {rule} uses this vocabulary`,
      [("rule", Text(rule))],
    )
    :too_many_vocabularies => error.conflict(
      "a tenant may have {rulebook.max_vocabularies} vocabularies",
      code: "too_many_vocabularies",
    )
    :too_many_spellings => error.conflict(
      "a tenant may have {rulebook.max_spellings} spellings",
      code: "too_many_spellings",
    )
    :no_such_vocabulary => error.not_found("there's no such vocabulary")
  }
}

fn error_naming_rule(too_deep: TooDeep) -> error.Error {
  TooDeep { rule, rule_depth, prefix_depth, depth } = too_deep
  with_prefix = if prefix_depth == 0 { "" } else { " with the prefix" }
  built = "{prefix_depth + rule_depth} segments{with_prefix}"
  error.with_sentence(
    too_deep_error(too_deep),
    `the rule {rule} could build {built}, which doesn't fit a depth of {depth}`,
    [("rule", Text(rule)), ("built", built), ("depth", "{depth}")],
  )
}

data ErrorView is Json { error: Text, message: Text }

// An error's own message may be logged, so one that names a tenant's terms or rules has them in its
// sentence. This sends that as the message.
fn errors_with_names(request: Request, failure: error.Error) -> Response {
  (sentence, names) = failure.sentence() else fail failure
  var message = sentence
  for (placeholder, name) in names { message = message.replace("\{{placeholder}}", name) }
  view = ErrorView { error: http.error_code(request, failure), message }
  http.json(failure.status, json.encode(view))
}
