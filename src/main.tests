// Tests that find every route by themselves.
import server/access_test { Customer }
import server/request_search
import server/scenarios
import ./clinic { arrive, log_in, with_server }

with scenarios

fn set_up_clinic(_name: Str) -> Customer {
  admin = log_in("admin")
  _ = arrive(admin, 3)
  Customer { people: [admin] }
}

test "no sequence of requests breaks a rule" (seed: request_search.Seed) {
  request_search.run(with_server, seed, set_up_clinic)
}
