import tasks
import server/scenarios
import /test/bodies { appointment, area, fill, layout, new_mosaic }
import ./club { with_club, with_flag }

with scenarios

test "only a director appoints or removes someone, and anyone may leave" {
  with_club(club => {
    crew = "{club.home}/crew"
    expect club.ann.put("{crew}/ann", `{"role":"director"}`).status() == 403
    expect club.ann.delete("{crew}/bo").status() == 403
    expect club.dee.put("{crew}/nobody", `{"role":"artist"}`).status() == 404

    expect club.dee.delete("{crew}/bo").status() == 204
    expect club.ann.delete("{crew}/ann").status() == 204
    expect club.ann.get(crew).status() == 404 and club.bo.get(crew).status() == 404
    expect club.cy.get(crew).int_at("crew.size") == 2
  })
}

test "the last director can't leave or step down" {
  with_club(club => {
    expect club.dee.delete("{club.home}/crew/dee").status() == 409
    expect club.dee.put("{club.home}/crew/dee", `{"role":"artist"}`).status() == 409
  })
}

test "when both directors leave at once, one has to stay" {
  with_club(club => {
    expect club.dee.put("{club.home}/crew/ann", `{"role":"director"}`).status() == 204
    statuses = simulate(only: [], () => tasks.map([club.dee, club.ann], director => {
      director.delete("{club.home}/crew/{director.name}").status()
    }))

    expect statuses.sorted() == [204, 409]
  })
}

test "an artist who has a section paints, and marks and packs just that section" {
  with_flag(new_mosaic(8, 2), club => {
    seats = layout(area(0, 0, 8, 2), [("A", 4)])
    for name in ["east", "west"] { expect club.lay_out(club.dee, name, seats).status() == 204 }
    expect club.dee.put("{club.home}/crew/ann", appointment("artist", ["east"])).status() == 204
    expect club.draw(club.ann, 0, [fill("R", 0, 0)]).status() == 200

    for (name, status) in [("east", 204), ("west", 403)] {
      expect club.mark(club.ann, name, [("A", 2, 2, "aisle")]).status() == status
      expect club.pack(club.ann, name, "A", `{"W":3}`).status() == status
    }

    expect club.bag("east", "A") == `{"packed":{"W":3},"add":{"R":3},"remove":{"W":3}}`
    expect club.lay_out(club.ann, "east", seats).status() == 403
  })
}
