// Which requests count toward one limit, so that a tenant can't fill the server, and a leaver can't
// keep the rest of their tenant out.
//
// A request is open until its reply has been read, and the server can't cut off a client who reads
// slowly. So when a key or session ends, its tenant begins a new round, and only the requests that
// were opened in the same round are counted together.
import codec
import error
import server/auth
import server/http

// The limit on one session's changes of password. Every other limit is a multiple of it.
pub const smallest_limit = 8

// The limit on a round's requests by keys. The server counts those by sessions apart from them.
const tenant_limit = 128

// No round is shorter than a body may take to arrive, so ending keys again and again can't pile up
// unfinished bodies. It's under the 30 s for which a leaver's requests may still count.
pub const body_timeout = 25s

pub fn counted(
  request: http.SignInRequest,
  take signed_in: auth.SignIn<Text>,
) -> auth.SignIn<Text> {
  // This is how a leaver is shut out, so no other session's requests may stand in its way.
  if request.without_body().path == "/password" and request.bearer() is some(token) {
    session = codec.hex(token.hash()[..8])
    return signed_in.limit_by_tenant(tenant => "{tenant} session {session}")
  }

  now = Clock.monotonic()
  signed_in
    .limit_by_tenant(tenant => "{tenant} round {Rounds.number_at(tenant, now)}")
    .with_tenant_size(_ => tenant_limit / smallest_limit)
}

// Runs `end`, which may end some of the tenant's keys or sessions, and then begins a new round.
pub fn stop_counting_after(
  tenant: Str,
  end: fn() -> http.Response fails error.Error,
) -> http.Response {
  response = end() catch failure {
    if not failure.had_no_effect() { begin_round(tenant) }
    fail failure
  }

  begin_round(tenant)
  response
}

pub fn begin_round(tenant: Str) { Rounds.begin(tenant, Clock.monotonic()) }

pub fn forget(tenant: Str) { Rounds.forget(tenant) }

data Round { number: Int, begins_at: MonotonicTime }

// Each tenant's latest round, which may not have begun yet. One who isn't here is in round 0.
type RoundTable { latest: Map<Text, Round> = Map() }

locked port Rounds = RoundTable { number_at, begin, forget }
default Rounds = RoundTable {}

fn RoundTable.number_at(self, tenant: Str, now: MonotonicTime) -> Int {
  round = @latest.get(tenant) else return 0
  if now < round.begins_at { round.number - 1 } else { round.number }
}

// Begins a round now, or as soon as the current one has lasted long enough.
fn RoundTable.begin(edit self, tenant: Str, now: MonotonicTime) {
  edit round = @latest.get_or_insert(tenant, Round { number: 0, begins_at: now - body_timeout })
  if now < round.begins_at { return }
  round = Round { number: round.number + 1, begins_at: max(now, round.begins_at + body_timeout) }
}

fn RoundTable.forget(edit self, tenant: Str) { _ = @latest.swap_remove(tenant) }
