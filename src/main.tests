// Tests that find every route by themselves.
import server/access_test { Customer }
import server/request_search
import server/scenarios
import ./club { derby, sign_up, with_server }

fn set_up_club(name: Str) -> Customer {
  director = sign_up(name)
  expect director.post("/mosaics", derby.replace("Derby", name)).status() == 201
  Customer { people: [director] }
}

test "each route keeps clubs apart" with scenarios {
  set_time_limit(5m)
  access_test.run(with_server, set_up_club)
}

test "no sequence of requests breaks a rule" (seed: request_search.Seed) with scenarios {
  request_search.run(with_server, seed, set_up_club)
}
