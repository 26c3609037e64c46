import server/scenarios { anonymous }
import ./clients { credentials, log_in }
import ./main { with_server }

with scenarios

test "a name can be signed up only once" {
  with_server(() => {
    expect anonymous().post("/signup", credentials("ann")).text_at("name") == "ann"
    expect anonymous().post("/signup", credentials("Ann")).status() == 409
    expect anonymous().post("/signup", credentials("bo", "short")).status() == 400
  })
}

// A log can't be shared with an address, since nothing shows that it's the account's own.
test "an email address can't be signed up as a name" {
  with_server(() => {
    reply = anonymous().post("/signup", credentials("bo@example.com"))
    expect reply.status() == 400 and reply.text_at("code") == "bad_name"
    expect anonymous().post("/login", credentials("bo@example.com")).status() == 401
  })
}

test "logging in takes the password, and logging out ends just that session" {
  with_server(() => {
    first = clients.sign_up("ann")
    expect anonymous().post("/login", credentials("ann", "wrong horse")).status() == 401

    second = log_in("ann")
    expect second.post("/logout", "").status() == 204
    expect second.post("/logout", "").status() == 401
    expect first.post("/logout", "").status() == 204
  })
}

test "an account keeps 20 tokens" {
  with_server(() => {
    first = clients.sign_up("ann")
    later = List.filled_by(20, _ => log_in("ann"))
    expect first.get("/logs").status() == 401
    for client in later { expect client.get("/logs").status() == 200 }
  })
}
