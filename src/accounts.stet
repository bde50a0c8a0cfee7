// Signing up, logging in and leaving.
import error
import server/account
import server/http { Anyone, NoLimit, Request, Response, SignedIn }
import server/members
import server/verbs { Verbs }
import ./state { database, has_measurer, measurer_role, State }

pub fn add_routes(edit router: http.Router<Text>) {
  router.write("POST /logout", log_out)

  // These hash a password, so they get a longer time limit.
  router.with(members.slow, group => {
    group.write("POST /join", join)
    group.write("POST /login", log_in)
    group.write("DELETE /me", leave)
  })

  members.on_removed(edit router, database, State.remove_member)
}

// server/members limits these two itself. Give any other route that lets anyone write a rate limit
// (`stet doc http.Limit`).
fn join(_: Anyone<NoLimit>, request: Request) -> Response {
  members.sign_up_by_name(request, database)
}

fn log_in(_: Anyone<NoLimit>, request: Request) -> Response {
  members.log_in_by_name(request, database)
}

fn log_out(caller: SignedIn<Text>, request: Request) -> Response {
  members.log_out(request, caller, database)
}

// This long after logging in, a member has to send their password to leave.
const password_grace = 600s

fn leave(caller: SignedIn<Text>, request: Request) -> Response {
  password = account.password_if_sent(request)

  // `delete_account` doesn't run `State.rules`, and would let even the last measurer go.
  if caller.role < measurer_role {
    return members.delete_account(request, caller, password, database, password_grace)
  }

  members.confirm_caller(request, caller, password, database, password_grace)

  // Two measurers may leave at once, so this checks in the same change, which failing undoes.
  database.write(request, caller, (_, tx) => {
    tx.allow_when_full()
    members.remove_account(edit tx, tx.user_id, members.as_self(), database)
    if not has_measurer(tx.members) {
      fail error.conflict(
        "you're the last measurer, and nobody could post a town without you",
        code: "last_measurer",
      )
    }

    http.empty(204)
  })
}
