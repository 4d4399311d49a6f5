// Which requests count toward one limit, so that a tenant can't fill the server, and a leaver can't
// keep the rest of their tenant out.
//
// A request is open until its reply has been read, and the server can't cut off a client who reads
// slowly. So when a key or session ends, its tenant begins a new round, and only the requests that
// were opened in the same round are counted together.
import codec
import error
import server/auth
import server/http

// The limit on a round's requests by keys. The server counts those by sessions apart from them.
const round_limit = 128

// The limit on one session's changes of password.
const password_change_limit = 8

// The server has one limit, which `count_under` multiplies. So this has to divide both of those.
const base_limit = 8

// No round is shorter than a body may take to arrive, so ending keys again and again can't pile up
// unfinished bodies. It's under the 30 s for which a leaver's requests may still count.
const body_timeout = 25s

// Adds the settings that `counted` relies on.
pub fn with_limits(config: http.Config) -> http.Config {
  http.Config { ..config, body_timeout, calls_per_tenant: base_limit }
}

pub fn counted(
  request: http.SignInRequest,
  take signed_in: auth.SignIn<Text>,
) -> auth.SignIn<Text> {
  // This is how a leaver is shut out, so no other session's requests may stand in its way.
  if request.without_body().path == "/password" and request.bearer() is some(token) {
    session = codec.hex(token.hash()[..8])
    return count_under(signed_in, password_change_limit, tenant => "{tenant} session {session}")
  }

  now = Clock.monotonic()
  count_under(signed_in, round_limit, tenant => "{tenant} round {Rounds.number_at(tenant, now)}")
}

// The requests that get the same name are counted together, and `limit` of them may be open.
fn count_under(
  take signed_in: auth.SignIn<Text>,
  limit: Int,
  name_for: fn(Text) -> Text,
) -> auth.SignIn<Text> {
  signed_in.limit_by_tenant(name_for).with_tenant_size(_ => limit / base_limit)
}

// Runs `end`, which may end some of the tenant's keys or sessions, and then begins a new round.
// With `even_if_unsure`, it also does so after a failure that may have been saved.
pub fn stop_counting_after(
  tenant: Str,
  end: fn() -> http.Response fails error.Error,
  even_if_unsure: Bool = true,
) -> http.Response {
  response = end() catch failure {
    if even_if_unsure and not failure.had_no_effect() { begin_round(tenant) }
    fail failure
  }

  begin_round(tenant)
  response
}

fn begin_round(tenant: Str) { Rounds.begin(tenant, Clock.monotonic()) }

pub fn forget(tenant: Str) { Rounds.forget(tenant) }

data Round { number: Int, begins_at: MonotonicTime }

// Each tenant's latest round, which may not have begun yet. One who isn't here is in round 0.
type RoundTable { latest: Map<Text, Round> = Map() }

locked port Rounds = RoundTable { number_at, begin, forget }
default Rounds = RoundTable {}

fn RoundTable.number_at(self, tenant: Str, now: MonotonicTime) -> Int {
  round = @latest.get(tenant) else return 0
  if now < round.begins_at { round.number - 1 } else { round.number }
}

// Begins a round now, or as soon as the current one has lasted long enough.
fn RoundTable.begin(edit self, tenant: Str, now: MonotonicTime) {
  edit round = @latest.get_or_insert(tenant, Round { number: 0, begins_at: now - body_timeout })
  if now < round.begins_at { return }
  round = Round { number: round.number + 1, begins_at: max(now, round.begins_at + body_timeout) }
}

fn RoundTable.forget(edit self, tenant: Str) { _ = @latest.swap_remove(tenant) }
