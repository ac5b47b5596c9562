// These tests run the real server on a simulated network, disk and clock.
import server/access_test { Customer }
import server/request_search
import server/scenarios { TestClient, anonymous, as_user }

fn with_server(scenario: fn()) { scenarios.run(main, scenario) }

fn sign_up(name: Str) -> TestClient {
  as_user(name).with_login(anonymous().post("/join", "name={name}&password={name}+password", :form))
}

fn log_in(name: Str) -> TestClient {
  as_user(name)
    .with_login(anonymous().post("/login", "name={name}&password={name}+password", :form))
}

test "a member supplies a book" with scenarios {
  with_server(() => {
    expect sign_up("ann").post("/books", `{"title":"猫"}`).text_at("title") == "猫"
    expect anonymous().post("/books", `{"title":"猫"}`).status() == 401
  })
}

// The next two tests find each route by themselves. If they can't make one work, send it a request
// here.
fn set_up_customer(name: Str) -> Customer {
  (editor, spare) = (sign_up(name), log_in(name))
  Customer { people: [editor], leavers: [(spare, spare.new_request("POST", "/logout", ""))] }
}

test "no route shows or changes another team's book" with scenarios {
  set_time_limit(5m)
  access_test.run(with_server, set_up_customer)
}

test "no sequence of requests breaks a rule" (seed: request_search.Seed) with scenarios {
  request_search.run(with_server, seed, set_up_customer)
}
