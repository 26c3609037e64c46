// The routes for accounts. Designers and the engineers who review their logs have the same kind.
import error
import server/http { Anyone, NoLimit, Request, SignedIn }
import server/members
import server/verbs { Verbs }
import ./database { accounts }

pub fn add_routes(edit router: http.Router<Text>) {
  // The library limits sign-ups and wrong passwords itself.
  router.with(members.slow, group => {
    group.write("POST /signup", sign_up)
    group.write("POST /login", (_: Anyone<NoLimit>, request: Request) => {
      members.log_in_by_name(request, accounts)
    })
  })

  router.write("POST /logout", (caller: SignedIn<Text>, request: Request) => {
    members.log_out(request, caller, accounts)
  })
}

// Logs are shared by name, and nothing here confirms that an email address is the account's own. So
// the library would never find an account that's named by one.
fn sign_up(_: Anyone<NoLimit>, request: Request) -> http.Response {
  members.sign_up_and_log_in(request, members.login_in(request, "name"), accounts, (_, member) => {
    if member.unconfirmed {
      fail error.new(400, "a name can't be an email address", code: "bad_name")
    }

    member.to_member().to_response()
  })
}
