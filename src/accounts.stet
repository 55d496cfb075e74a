// Logging in and out, and choosing a password. Nobody can sign up without an invitation.
import json { Json }
import server/account { Password }
import server/http { Anyone, NoLimit, Request, Response, SignedIn }
import server/members
import server/password_reset
import server/verbs { Verbs }
import ./state { database }

pub fn add_routes(edit router: http.Router<Text>) {
  router.write("POST /logout", log_out)

  // These hash a password, so they get a longer time limit.
  router.with(members.slow, group => {
    group.write("POST /accept", accept)
    group.write("POST /login", log_in)
    group.write("POST /password", change_password)
  })
}

data Acceptance is Json { invitation: Text, password: Password }

// The library limits the rate of these two itself.
fn accept(_: Anyone<NoLimit>, request: Request, sent: Acceptance) -> Response {
  password_reset.finish(
    request,
    sent.invitation,
    sent.password,
    database,
    (_, _) => http.empty(204),
  )
}

fn log_in(_: Anyone<NoLimit>, request: Request) -> Response {
  members.log_in_by_name(request, database)
}

fn log_out(caller: SignedIn<Text>, request: Request) -> Response {
  members.log_out(request, caller, database)
}

data PasswordChange is Json { password: Password, new_password: Password }

// Ends the caller's sessions, and responds with the token of a new one.
fn change_password(caller: SignedIn<Text>, request: Request, sent: PasswordChange) -> Response {
  members.new_password(
    request,
    caller,
    sent.password,
    sent.new_password,
    database,
    (_, _) => http.json(200, `{}`),
  )
}
