import server/scenarios
import /test/bodies { fill, new_layer, paint }
import ./club { Club, with_club, with_flag }

with scenarios

fn stack(club: Club) -> Text {
  listed = club.get("layers")
  List.filled_by(listed.int_at("layers.size"), at => listed.text_at("layers.{at}.name")).join(" ")
}

test "an artist adds a layer, which starts out clear" {
  with_club(club => {
    layers = "{club.home}/layers"
    expect club.cy.post(layers, `{"name":"flag"}`).status() == 403
    expect club.ann.post(layers, `{"name":"a/b"}`).status() == 400
    expect club.ann.post(layers, `{"name":"flag"}`).status() == 201
    expect club.bo.post(layers, `{"name":"flag"}`).status() == 409

    expect club.get("layers/flag").body == `{"revision":0,"lines":["......","......","......"]}`
    expect club.get("layers/flag?revision=1").status() == 404

    // The draft is the SHA-256 of the lines, with a newline between them.
    expect club.get("picture").body
      == `{"lines":["WWWWWW","WWWWWW","WWWWWW"],`
        + `"draft":"bdd7e6269dfcb8a7fc108dbd55896acf851160846b10d8c786d9fe0f15daff04"}`
  })
}

test "a director restacks the layers" {
  with_club(club => {
    layers = "{club.home}/layers"
    for name in ["c", "b", "a"] {
      expect club.ann.post(layers, new_layer(name)).status() == 201
    }

    expect stack(club) == "c b a"
    expect club.ann.patch("{layers}/a", `{"position":0}`).status() == 403
    expect club.dee.patch("{layers}/a", `{"position":3}`).status() == 400
    expect club.dee.patch("{layers}/a", `{"position":0}`).status() == 204
    expect club.dee.patch("{layers}/c", `{"position":2}`).status() == 204
    expect stack(club) == "a b c"
  })
}

test "the draft changes with the picture's lines, and with nothing else" {
  with_flag(club => {
    blank = club.draft()
    expect club.draw(club.ann, 0, [fill("W", 0, 0)]).status() == 200
    expect club.draft() == blank
    expect club.draw(club.ann, 1, [paint("R", 5, 2)]).status() == 200
    expect club.draft() != blank
    club.set_hidden(true)
    expect club.draft() == blank
  })
}
