// When a signed-in caller's password is checked.
import error
import tasks
import server/account
import server/http { Response, SignedIn }
import server/rate
import server/rules
import server/slots
import ./state { database }

// For how long after logging in a caller's password needn't be checked. One that's sent always is.
pub fn grace_for(password: account.Password?) -> Duration {
  if password is none { 10m } else { 0s }
}

// The library allows a tenant ten wrong passwords, and then one every 30 s. A session gets one
// fewer, so that it can't use up the try that would shut it out.
const guesses = rate.Rate { name: "wrong passwords from one session", n: 1, per: 30s, burst: 9 }

// Runs `step`, which checks the password if one was sent. A tenant's checks take turns, since the
// library refuses one that comes while a guess is waiting.
pub fn in_turn(
  caller: SignedIn<Text>,
  password: account.Password?,
  step: fn() -> Response fails error.Error,
) -> Response {
  if password is none { return step() }

  sessions = database.members().list_sessions(rules.caller(caller))
  session = sessions.first_where(each => each.is_current) else fail error.new(401)
  slots.run_when_free(
    "passwords of {caller.id}",
    () => 1,
    forever,
    () => as_guess(session.id, step),
  ) else fail error.unavailable("the password's turn didn't come in time")
}

fn as_guess(session: Str, step: fn() -> Response fails error.Error) -> Response {
  receipt = rate.try_charge(guesses, session, 1) else fail rate.over_limit_error(guesses, session)
  response = step() catch failure {
    // A guess whose sender has hung up gets no 403, but the library may have counted it.
    if failure.status == 403 or tasks.is_canceled() {
      rate.commit(take receipt)
    } else {
      rate.refund(guesses, take receipt)
    }

    fail failure
  }

  rate.refund(guesses, take receipt)
  response
}
