import server/scenarios { anonymous, as_user, wait }
import ../main
import ../scenes { refusal, sign_up }

with scenarios

fn try_password(name: Str, password: Str) -> scenarios.Reply {
  anonymous().post("/login", "name={name}&password={password}", :form)
}

test "logging out ends that token, and no other" {
  scenarios.run(main.main, () => {
    first = sign_up("ann")
    second = as_user("ann").with_login(try_password("ann", "ann+password"))
    expect second.post("/logout", "").status() == 204
    expect second.get("/books").status() == 401 and first.get("/books").status() == 200
  })
}

test "a wrong password and a name that nobody has get the same refusal" {
  scenarios.run(main.main, () => {
    _ = sign_up("ann")
    expect refusal(try_password(each("ann", "nobody"), "wrong+password")) == "401 bad_password"
  })
}

test "a token lasts 30 days, however lately it was used" {
  scenarios.run(main.main, () => {
    ann = sign_up("ann")
    wait(24h * 30 - 1h)
    expect ann.get("/books").status() == 200
    wait(1h)
    expect ann.get("/books").status() == 401
  })
}

test "the health check needs no token" {
  scenarios.run(main.main, () => expect anonymous().get("/healthz").status() == 200)
}
