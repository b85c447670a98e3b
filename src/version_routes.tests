import tasks
import server/private_rows { Private }
import server/scenarios { day, power_loss, start, wait }
import /test/bodies { approval, fill, paint, restoring }
import ./club { with_flag }
import ./sketches { pictured }
import ./stripes { by_dee, flag, striped }

with scenarios

test "each approval makes a version, which keeps its lines and who approved it" {
  with_flag(club => {
    versions = "{club.home}/versions"
    expect club.get("versions").body == `{"versions":[]}`
    expect club.draw(club.ann, 0, [paint("R", 1, 0)]).status() == 200
    for number in 1..=2 { expect club.approve().int_at("number") == number }
    expect club.draw(club.ann, 1, [fill("B", 0, 0)]).status() == 200
    expect club.approve().body == `{"number":3}`

    expect club.dee.put("{club.home}/crew/bo", `{"role":"director"}`).status() == 204
    expect club.dee.delete("{club.home}/crew/dee").status() == 204
    expect club.bo.post(versions, restoring(2)).status() == 201
    expect club.bo.post(versions, restoring(4)).status() == 201
    power_loss()
    start([])
    expect club.get("versions").json_at("versions")
      == `[{"number":1,"by":"dee"},{"number":2,"by":"dee"},{"number":3,"by":"dee"},`
        + `{"number":4,"by":"bo","restore":2},{"number":5,"by":"bo","restore":4}]`
    expect club.get("versions/5").body
      == `{"number":5,"by":"bo","restore":4,"lines":["WRWWWW","WWWWWW","WWWWWW"]}`
    expect club.lines("versions/3") == "BRBBBB BBBBBB BBBBBB"
    expect club.lines("picture") == "BRBBBB BBBBBB BBBBBB"
  })
}

test "an approval with any fault makes no version" {
  with_flag(club => {
    (versions, stale) = ("{club.home}/versions", club.draft())
    expect club.draw(club.ann, 0, [paint("R", 0, 0)]).status() == 200
    for body in [approval(club.draft()), approval(stale), restoring(1), "\{}"] {
      expect club.ann.post(versions, body).status() == 403
    }

    for draft in [stale, ""] {
      expect club.approve(approval(draft)).text_at("error") == "picture_changed"
    }

    for number in [-1, 0, 1] {
      expect club.approve(restoring(number)).status() == 404
      expect club.dee.get("{versions}/{number}").status() == 404
    }

    for body in [`{}`, `{"draft":null}`, `{"draft":"","restore":1}`, `{"restore":"1"}`] {
      expect club.approve(body).status() == 400
    }

    expect club.dee.get(versions).int_at("versions.size") == 0
  })
}

test "an approval that races a stroke saves what the director saw, or nothing" {
  color = each("R", "W")
  with_flag(club => {
    seen = approval(club.draft())
    replies = simulate(only: [], () => tasks.map_index(2, i => match i {
      0 => club.approve(seen)
      else => club.draw(club.ann, 0, [paint(color, 0, 0)])
    }))

    expect replies[1].status() == 200
    if replies[0].status() == 201 {
      expect club.lines("versions/1") == "WWWWWW WWWWWW WWWWWW"
    } else {
      expect color == "R" and replies[0].text_at("error") == "picture_changed"
      expect club.dee.get("{club.home}/versions/1").status() == 404
    }
  })
}

test "approvals that are made at once each get their own number" {
  with_flag(club => {
    numbers = simulate(only: [], () => tasks.map_index(3, _ => club.approve().int_at("number")))
    expect numbers.sorted() == [1, 2, 3]
  })
}

test "whatever fails, an approval that's acknowledged is kept, and a retry doesn't repeat it" {
  set_time_limit(5m)
  with_flag(club => {
    (dee, versions) = (club.dee.with_header("idempotency-key", "k"), "{club.home}/versions")
    seen = approval(club.draft())
    reply = simulate(() => dee.post(versions, seen))
    if reply.end is :status(201) { expect club.get("versions/1").status() == 200 }

    wait(3 * day)
    expect dee.post(versions, seen).body == `{"number":1}`
    expect club.draw(club.ann, 0, [fill("R", 0, 0)]).status() == 200
    expect dee.post(versions, seen).body == `{"number":1}`
    expect club.get("versions").int_at("versions.size") == 1
  })
}

fn send(edit state: State, sent: Approval, earlier: Flattened? = none) -> Int {
  save_version(edit state, by_dee(), "m", sent, earlier)
}

fn of_lines(lines: Str) -> Approval { Approval { draft: pictured(lines).draft() } }

test "a draft is compared with the layers as they are when it's saved, and not when it was read" {
  var state = striped(2, 1)
  earlier = flatten(state, access.writer_for(state, by_dee(), "m"))
  state.layers.put(("m", "flag"), Private("m", Layer { ..flag(state), is_hidden: true }))
  expect send(edit state, of_lines("RW"), earlier) fails error.Error { code: "picture_changed", .. }
  expect send(edit state, of_lines("WW"), earlier) == 1
}

test "a mosaic has at most 1,000 versions" {
  var state = striped(2, 1)
  for number in 1..=1_000 { expect send(edit state, of_lines("RW")) == number }
  for sent in [of_lines("RW"), Approval { restore: 1 }] {
    expect send(edit state, sent) fails error.Error { status: 409, code: "too_many_versions", .. }
  }

  expect send(edit state, of_lines("WW")) fails error.Error { code: "picture_changed", .. }
  expect send(edit state, Approval { restore: 1_001 }) fails error.Error { status: 404, .. }
}
