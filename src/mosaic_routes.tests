import server/scenarios { anonymous }
import ./club { derby, sign_up, with_server }

with scenarios

test "a member starts a mosaic" {
  with_server(() => {
    made = sign_up("dee").post("/mosaics", derby)
    expect made.status() == 201 and made.text_at("palette.R.name") == "red"
    expect anonymous().post("/mosaics", derby).status() == 401
  })
}

test "a mosaic needs a grid within the limits, and a background from its palette" {
  with_server(() => {
    dee = sign_up("dee")
    for (good, bad) in [
      (`"width":6`, `"width":0`),
      (`"width":6`, `"width":1001`),
      (`"height":3`, `"height":201`),
      (`"background":"W"`, `"background":"G"`),
      (`"R":`, `".":`),
      (`"R":`, `"red":`),
      (`"stock":100`, `"stock":-1`),
    ] {
      expect dee.post("/mosaics", derby.replace(good, bad)).status() == 400
    }
  })
}
