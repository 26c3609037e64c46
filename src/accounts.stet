// The routes for accounts. Designers and the engineers who review their logs have the same kind.
import server/http { Anyone, NoLimit, Request, SignedIn }
import server/members
import server/verbs { Verbs }
import ./database { accounts }

pub fn add_routes(edit router: http.Router<Text>) {
  // The library limits sign-ups and wrong passwords itself.
  router.with(members.slow, group => {
    group.write("POST /signup", (_: Anyone<NoLimit>, request: Request) => {
      members.sign_up_by_name(request, accounts)
    })

    group.write("POST /login", (_: Anyone<NoLimit>, request: Request) => {
      members.log_in_by_name(request, accounts)
    })
  })

  router.write("POST /logout", (caller: SignedIn<Text>, request: Request) => {
    members.log_out(request, caller, accounts)
  })
}
