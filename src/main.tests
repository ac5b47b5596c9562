// These tests run the real server on a simulated network, disk and clock.
import server/access_test { Customer }
import server/request_search
import server/scenarios { TestClient, anonymous, as_user }
import ./scenes { book_json, sign_up }

fn with_server(scenario: fn()) { scenarios.run(main, scenario) }

fn log_in(name: Str) -> TestClient {
  as_user(name)
    .with_login(anonymous().post("/login", "name={name}&password={name}+password", :form))
}

// The next two tests find each route by themselves. If they can't make one work, send it a request
// here.
fn set_up_customer(name: Str) -> Customer {
  (editor, spare) = (sign_up(name), log_in(name))
  _ = editor.post("/books", book_json("{name} wrote this", title: name))
  Customer { people: [editor], leavers: [(spare, spare.new_request("POST", "/logout", ""))] }
}

test "no route shows or changes another team's book" with scenarios {
  set_time_limit(5m)
  access_test.run(with_server, set_up_customer)
}

test "no sequence of requests breaks a rule" (seed: request_search.Seed) with scenarios {
  request_search.run(with_server, seed, set_up_customer)
}
