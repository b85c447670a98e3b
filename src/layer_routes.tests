import server/scenarios
import ./club { Club, with_club }

with scenarios

fn stack(club: Club) -> Text {
  listed = club.cy.get("{club.home}/layers")
  List.filled_by(listed.int_at("layers.size"), at => listed.text_at("layers.{at}.name")).join(" ")
}

test "an artist adds a layer, which starts out clear" {
  with_club(club => {
    layers = "{club.home}/layers"
    expect club.cy.post(layers, `{"name":"flag"}`).status() == 403
    expect club.ann.post(layers, `{"name":"a/b"}`).status() == 400
    expect club.ann.post(layers, `{"name":"flag"}`).status() == 201
    expect club.bo.post(layers, `{"name":"flag"}`).status() == 409

    expect club.cy.get("{layers}/flag").body
      == `{"revision":0,"lines":["......","......","......"]}`
    expect club.cy.get("{layers}/flag?revision=1").status() == 404
    expect club.cy.get("{club.home}/picture").body == `{"lines":["WWWWWW","WWWWWW","WWWWWW"]}`
  })
}

test "a director restacks the layers" {
  with_club(club => {
    layers = "{club.home}/layers"
    for name in ["c", "b", "a"] {
      expect club.ann.post(layers, "\{\"name\":\"{name}\"}").status() == 201
    }

    expect stack(club) == "c b a"
    expect club.ann.patch("{layers}/a", `{"position":0}`).status() == 403
    expect club.dee.patch("{layers}/a", `{"position":3}`).status() == 400
    expect club.dee.patch("{layers}/a", `{"position":0}`).status() == 204
    expect club.dee.patch("{layers}/c", `{"position":2}`).status() == 204
    expect stack(club) == "a b c"
  })
}
