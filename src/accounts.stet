// Signing up, logging in, changing the password and leaving.
import error
import server/http { Anyone, NoLimit, Request, Response, SignedIn }
import server/members
import server/verbs { Verbs }
import ./open_requests { stop_counting_after }
import ./passwords { grace_for, in_turn }
import ./state { database, State }

pub fn add_routes(edit router: http.Router<Text>) {
  router.write("POST /logout", log_out)

  // These hash a password, so they get a longer time limit.
  router.with(members.slow, group => {
    group.write("POST /join", join)
    group.write("POST /login", log_in)
    group.write("POST /password", change_password)
    group.write("DELETE /me", leave)
  })

  database.background(edit router, operator => {
    members.clean_up_removed(operator, database, State.remove_member)
  })
}

// server/members limits these two itself.
fn join(_: Anyone<NoLimit>, request: Request) -> Response {
  members.sign_up_by_name(request, database)
}

// A tenant has only so many sessions, so a new one may end another.
fn log_in(_: Anyone<NoLimit>, request: Request) -> Response {
  tenant = database.members().by_name(members.login_in(request, "name").name)
    else return members.log_in_by_name(request, database)  // It's refused like a wrong password.
  stop_counting_after(
    tenant.id,
    () => members.log_in_by_name(request, database),
    even_if_unsure: false,
  )
}

fn log_out(caller: SignedIn<Text>, request: Request) -> Response {
  stop_counting_after(caller.id, () => members.log_out(request, caller, database))
}

// This ends all of the tenant's sessions and keys, and the reply carries a new session's token.
fn change_password(
  caller: SignedIn<Text>,
  request: Request,
  body: http.Body,
  form: http.Later<passwords.ChangeForm>,
) -> Response {
  passwords.Change { current, new, is_unchanged } = passwords.change_in(request, body, form)
  in_turn(caller, current, () => stop_counting_after(caller.id, () => {
    members.new_password(request, caller, current, new, database, (draft, member) => {
      // `current` has been checked by now, so a wrong one has got 403. Failing undoes the change.
      if is_unchanged {
        refusal = error.bad_request("must differ from the current password", code: "bad_password")
        fail error.with_field(refusal, "new_password")
      }

      // Restoring a backup undoes this, so the operator needs to know that it was done.
      draft.tx.log_after_commit("accounts: {member.id} changed their password")
      member.to_response()
    })
  }))
}

// Ten minutes after logging in, a member has to send their password to do this.
fn leave(caller: SignedIn<Text>, request: Request, body: http.Body) -> Response {
  password = passwords.optional_in(request, body)
  response = in_turn(caller, password, () => {
    members.delete_account(request, caller, password, database, grace_for(password))
  })

  open_requests.forget(caller.id)
  response
}
