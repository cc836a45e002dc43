// Joining, logging in and logging out.
import server/scenarios { anonymous }
import ./setup { log_in, sign_up, with_server }

with scenarios

test "a name can't be used with another password" {
  with_server(() => {
    _ = sign_up("ann")
    guess = "name=ann&password=another+password"
    expect anonymous().post("/login", guess, :form).status() == 401
    expect anonymous().post("/join", guess, :form).status() == 409
  })
}

test "logging out ends just that session" {
  with_server(() => {
    (first, second) = (sign_up("ann"), log_in("ann"))
    expect second.post("/logout", "").status() == 204
    expect second.get("/events").status() == 401 and first.get("/events").status() == 200
  })
}

test "the health check needs no token" {
  with_server(() => { expect anonymous().get("/healthz").status() == 200 })
}
