// How a signed-in caller's password is read, and when it's checked.
import error
import json
import tasks
import unicode
import server/account
import server/http { Request, Response, SignedIn }
import server/rate
import server/rules
import server/slots
import ./state { database }

// Returns the password, or none if it was left out or is null.
pub fn optional_in(request: Request, body: http.Body) -> account.Password? {
  password = account.password_if_sent(request)

  // The library takes a password that isn't text, such as 12345678, for one that was left out.
  if password is none and as_json(body) is some(sent) and sent.at("password").has_value() {
    fail error.with_field(error.bad_request("must be a string"), "password")
  }

  password
}

pub data ChangeForm is http.Form { password: Text, new_password: Text }
pub data Change { current: account.Password, new: account.Password, is_unchanged: Bool }

pub fn change_in(request: Request, body: http.Body, form: http.Later<ChangeForm>) -> Change {
  current = account.password_in(request)
  new = account.password_in(request, "new_password")

  // An `account.Password` can't be compared, and `account.text_in` refuses a NUL, which a password
  // may have. So they're read again as text, and compared in the form in which they're hashed.
  typed = if as_json(body) is some(sent)
      and sent.at("password").as_text() is some(password)
      and sent.at("new_password").as_text() is some(new_password) {
    ChangeForm { password, new_password }
  } else {
    form.read()
  }

  is_unchanged = unicode.nfc(typed.password) == unicode.nfc(typed.new_password)
  Change { current, new, is_unchanged }
}

// Like the library, this goes by what the body holds, and not by its Content-Type.
fn as_json(body: http.Body) -> json.Doc? {
  json.parse(body.bytes) catch _ { return none }
}

// For how long after logging in a caller's password needn't be checked. One that's sent always is.
pub fn grace_for(password: account.Password?) -> Duration {
  if password is none { 10m } else { 0s }
}

// The library allows a tenant ten wrong passwords, and then one every 30 s. A session gets one
// fewer, so that it can't use up the try that would shut it out.
const guesses = rate.Rate { name: "wrong passwords from one session", n: 1, per: 30s, burst: 9 }

// Runs `step`, which checks the password if one was sent. A tenant's checks take turns, since the
// library refuses one that comes while a guess is waiting.
pub fn in_turn(
  caller: SignedIn<Text>,
  password: account.Password?,
  step: fn() -> Response fails error.Error,
) -> Response {
  if password is none { return step() }

  sessions = database.members().list_sessions(rules.caller(caller))
  session = sessions.first_where(each => each.is_current) else fail error.new(401)
  slots.run_when_free(
    "passwords of {caller.id}",
    () => 1,
    forever,
    () => as_guess(session.id, step),
  ) else fail error.unavailable("the password's turn didn't come in time")
}

fn as_guess(session: Str, step: fn() -> Response fails error.Error) -> Response {
  receipt = rate.try_charge(guesses, session, 1) else fail rate.over_limit_error(guesses, session)
  response = step() catch failure {
    // A guess whose sender has hung up gets no 403, but the library may have counted it.
    if failure.status == 403 or tasks.is_canceled() {
      rate.commit(take receipt)
    } else {
      rate.refund(guesses, take receipt)
    }

    fail failure
  }

  rate.refund(guesses, take receipt)
  response
}
