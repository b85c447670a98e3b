// Signing up, logging in and logging out.
import error
import settings
import server/account
import server/http { Anyone, NoLimit, Request, Response, SignedIn }
import server/members
import server/verbs { Verbs }
import ./door { Door }
import ./state { database }

pub fn add_routes(edit router: http.Router<Text>) {
  router.write("POST /logout", log_out)

  // These hash a password, so they get a longer time limit.
  router.with(members.slow, group => {
    group.write("POST /join", join)
    group.write("POST /login", log_in)
  })
}

// server/members limits these two itself, though it never sees a join with a wrong code.
fn join(_: Anyone<NoLimit>, request: Request) -> Response {
  claim before members.sign_up_by_name(_, _) {
    any settings.Given<Door>.get() returned door {
      door.admits(none) or any account.text_if_sent(_, field) returned code {
        field == "code" and door.admits(code)
      }
    }
  }

  // This comes first, so that a stranger isn't told which names are taken. A code that can't be
  // read is no code.
  sent = account.text_if_sent(request, "code") catch _ { none }
  if not settings.Given<Door>.get().admits(sent) {
    fail error.forbidden("the join code is missing or wrong", code: "bad_join_code")
  }

  members.sign_up_by_name(request, database)
}

fn log_in(_: Anyone<NoLimit>, request: Request) -> Response {
  members.log_in_by_name(request, database)
}

fn log_out(caller: SignedIn<Text>, request: Request) -> Response {
  members.log_out(request, caller, database)
}
