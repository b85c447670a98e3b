import random
import tasks
import server/scenarios {
  Reply, TestClient, anonymous, as_user, checkpoint, count_writes_containing, day, run_command,
  start, wait,
}
import /test/bodies { login }
import ./club { with_server }
import ./main

with scenarios

const north_code = "north-stand-1887"
const south_code = "south-stand-1902"

fn with_code(code: Str, scene: fn()) {
  scenarios.run(main.main, settings: ["JOIN_CODE={code}"], scene)
}

fn join_without_code(name: Str) -> Reply { anonymous().post("/join", login(name).finish()) }

fn join_with(name: Str, code: Str) -> Reply {
  anonymous().post("/join", login(name).put("code", code).finish())
}

fn can_log_in(name: Str) -> Bool {
  anonymous().post("/login", login(name).finish()).status() == 200
}

fn is_welcome(reply: Reply) -> Bool {
  reply.status() == 200 and as_user("new").with_login(reply).get("/mosaics").status() == 200
}

fn is_turned_away(reply: Reply) -> Bool {
  reply.status() == 403
    and reply.body == `{"error":"bad_join_code","message":"the join code is missing or wrong"}`
}

test "only the exact code gets an account, and the refusal doesn't say if a name is taken" {
  with_code(north_code, () => {
    expect is_welcome(join_with("dee", north_code))
    for name in ["eve", "dee", ""] {
      expect is_turned_away(join_without_code(name))
      for wrong in [
        "North-stand-1887",
        "north-stand-188",
        "north-stand-18877",
        " {north_code}",
        "{north_code}\n",
        "{north_code}\u{0}",
        "",
      ] {
        expect is_turned_away(join_with(name, wrong))
      }
    }

    expect not can_log_in("eve")
    taken = join_with("dee", north_code)
    expect taken.status() == 409 and taken.text_at("error") == "taken"
  })
}

// Bodies for Eve, whose `code` isn't text.
fn odd_bodies() -> List<Text> {
  ["null", "true", "1887", `["north-stand-1887"]`, "\{}"].map(code => {
    "\{\"name\":\"eve\",\"password\":\"a long password\",\"code\":{code}}"
  })
}

test "a code that can't be read is refused like a wrong one, and a form may have the code" {
  with_code(north_code, () => {
    for body in odd_bodies() + ["", "[]", "\{"] {
      expect is_turned_away(anonymous().post("/join", body))
    }

    form = "name=eve&password=a+long+password"
    expect is_turned_away(anonymous().post("/join?code={north_code}", form, :form))
    expect is_welcome(anonymous().post("/join", "{form}&code={north_code}", :form))
  })
}

test "of those who join at once under one name, only one with the code gets it" {
  with_code(north_code, () => {
    codes = [north_code, south_code, north_code]
    statuses =
      simulate(only: [], () => tasks.map_index(3, i => join_with("dee", codes[i]).status()))
    expect statuses == [200, 403, 409] or statuses == [409, 403, 200]
  })
}

test "members carry on after the code is changed, and only the new one admits others" {
  with_code(north_code, () => {
    dee = as_user("dee").with_login(join_with("dee", north_code))
    start(["JOIN_CODE={south_code}"])
    expect dee.get("/mosaics").status() == 200 and can_log_in("dee")
    expect is_turned_away(join_with("eve", north_code))
    expect is_welcome(join_with("eve", south_code))
  })
}

test "with a code of under 12 characters, the service fails before it opens its data" {
  scenarios.run(main.main, autostart: false, () => {
    code = each("elevenchars", "", "ééééééééééé")
    ended = run_command("JOIN_CODE={code}")
    expect ended.exit_code == 2
    expect ended.stderr.contains("JOIN_CODE: must have at least 12 characters")
    expect code.is_empty() or not (ended.stdout + ended.stderr).contains(code)
    expect count_writes_containing("") == 0

    start(["JOIN_CODE=twelve-chars"])
    expect count_writes_containing("") > 0
    expect is_welcome(join_with("eve", "twelve-chars"))
  })
}

test "with no code set, anyone joins, whatever code they send" {
  with_server(() => {
    expect is_welcome(join_with("sid", "anything"))
    expect is_welcome(anonymous().post("/join", each(odd_bodies() + [login("eve").finish()])))
  })
}

test "the code is in no reply, no log and no file" {
  scenarios.run(main.main, autostart: false, () => {
    since = checkpoint()
    start(["JOIN_CODE={north_code}"])
    for reply in [
      join_with("dee", north_code),
      join_with("dee", north_code),
      join_with("", north_code),
      join_with("eve", "{north_code}!"),
      join_without_code("eve"),
      anonymous().post("/join", "code={north_code}", :form),
      anonymous().post("/join", "\{\"code\":\"{north_code}\","),
      anonymous().post("/join?code={north_code}", ""),
    ] {
      expect not reply.contains(north_code)
    }

    start([])
    expect since.was_logged("POST /join") and count_writes_containing("dee") > 0
    expect since.places_reached(north_code) == [] and not since.output().contains(north_code)
    expect count_writes_containing(north_code) == 0
  })
}

fn token_from(path: Str, name: Str) -> TestClient {
  as_user(name).with_login(anonymous().post(path, login(name).finish()))
}

test "a token outlasts 20 more logins, and only the 101st token ends one" {
  with_server(() => {
    eve = token_from("/join", "eve")
    for _ in 0..20 { _ = token_from("/login", "eve") }
    expect eve.get("/mosaics").status() == 200

    fay = token_from("/join", "fay")
    later = List.filled_by(100, _ => token_from("/login", "fay"))
    expect fay.get("/mosaics").status() == 401
    expect later.all(token => token.get("/mosaics").status() == 200)
  })
}

// One of Eve's.
data Token { client: TestClient, used_at: Moment }

fn Token.of(path: Str) -> Token {
  wait(1s)
  Token { client: token_from(path, "eve"), used_at: Clock.now() }
}

fn Token.expect_working(edit self) {
  wait(1s)
  expect @client.get("/mosaics").status() == 200
  @used_at = Clock.now()
}

test "only a login beyond 100 tokens ends one, the least recently used of the 32 oldest" (
  seed: u32,
) {
  set_time_limit(5m)
  with_server(() => {
    var held: List<Token> = [Token.of("/join")], rng = random.new(seed)
    for _ in 1..100 { held.push(Token.of("/login")) }
    for _ in 0..rng.below(200) { held[rng.below(100)].expect_working() }

    for _ in 0..30 {
      match rng.below(10) {
        0 => expect held.remove(rng.below(held.size)).client.post("/logout", "").status() == 204
        1..=4 => held[rng.below(held.size)].expect_working()
        else => held.push(Token.of("/login"))
      }

      if held.size > 100 and held[..32].find_min_by(token => token.used_at) is some(idlest) {
        expect held.remove(idlest).client.get("/mosaics").status() == 401
      }
    }

    for edit token in held { token.expect_working() }
  })
}

test "logins that race each end one idle token, even after a restart" {
  with_server(() => {
    held = [token_from("/join", "eve")] + List.filled_by(99, _ => token_from("/login", "eve"))
    wait(1s)
    expect held[..20].all(token => token.get("/mosaics").status() == 200)
    start([])

    newest = simulate(only: [], () => tasks.map_index(3, _ => token_from("/login", "eve")))
    for at, token in held + newest {
      expect token.get("/mosaics").status() == if 20 <= at < 23 { 401 } else { 200 }
    }
  })
}

test "a token lasts for 30 days, and then doesn't count toward the 100" {
  with_server(() => {
    first = token_from("/join", "eve")
    wait(30 * day - 1h)
    later = List.filled_by(99, _ => token_from("/login", "eve"))
    wait(1s)
    expect first.get("/mosaics").status() == 200

    wait(1h)
    _ = token_from("/login", "eve")
    expect first.get("/mosaics").status() == 401
    expect later.all(token => token.get("/mosaics").status() == 200)
  })
}
