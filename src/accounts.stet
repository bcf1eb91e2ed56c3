// Signing up, logging in and changing a password. A new account can do nothing until the scheduler
// makes it a planner.
import error
import unicode
import server/account
import server/http { Anyone, NoLimit, Request, Response, SignedIn }
import server/members
import server/verbs { Verbs }
import ./state { database }

pub fn add_routes(edit router: http.Router<Text>) {
  router.write("POST /logout", log_out)

  // These hash a password, so they get a longer time limit. server/members limits their rate.
  router.with(members.slow, group => {
    group.write("POST /join", join)
    group.write("POST /login", log_in)
    group.write("POST /password", change_password)
  })
}

fn join(_: Anyone<NoLimit>, request: Request) -> Response {
  members.sign_up_by_name(request, database)
}

fn log_in(_: Anyone<NoLimit>, request: Request) -> Response {
  members.log_in_by_name(request, database)
}

fn log_out(caller: SignedIn<Text>, request: Request) -> Response {
  members.log_out(request, caller, database)
}

fn change_password(caller: SignedIn<Text>, request: Request) -> Response {
  old_password = account.password_in(request, "old_password")
  new_password = account.password_in(request, "new_password")

  // A Password can't be compared. `text_in` refuses a NUL, which a password may have but no name.
  typed = account.text_in(request, "new_password") catch error.Error { status: 400, .. } { "" }
  members.new_password(request, caller, old_password, new_password, database, (_, member) => {
    // This is the one rule on passwords that the library applies only to signing up.
    if spelling(typed) == spelling(member.name) {
      fail error.bad_request("The password can't be your name.", code: "bad_password")
    }

    member.to_response()
  })
}

// Leaves out the differences that signing up ignores when it compares a password with the name.
fn spelling(text: Str) -> Text {
  folded = unicode.fold_simple(unicode.trim(unicode.nfc(text)))
  folded.replace("ß", "ss").replace("ı", "i").replace("İ", "i")
}
