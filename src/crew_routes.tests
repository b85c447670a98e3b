import tasks
import server/scenarios
import ./club { with_club }

with scenarios

test "only a director appoints or removes someone, and anyone may leave" {
  with_club(club => {
    crew = "{club.home}/crew"
    expect club.ann.put("{crew}/ann", `{"role":"director"}`).status() == 403
    expect club.ann.delete("{crew}/bo").status() == 403
    expect club.dee.put("{crew}/nobody", `{"role":"artist"}`).status() == 404

    expect club.dee.delete("{crew}/bo").status() == 204
    expect club.ann.delete("{crew}/ann").status() == 204
    expect club.ann.get(crew).status() == 404 and club.bo.get(crew).status() == 404
    expect club.cy.get(crew).int_at("crew.size") == 2
  })
}

test "the last director can't leave or step down" {
  with_club(club => {
    expect club.dee.delete("{club.home}/crew/dee").status() == 409
    expect club.dee.put("{club.home}/crew/dee", `{"role":"artist"}`).status() == 409
  })
}

test "when both directors leave at once, one has to stay" {
  with_club(club => {
    expect club.dee.put("{club.home}/crew/ann", `{"role":"director"}`).status() == 204
    statuses = simulate(only: [], () => tasks.map([club.dee, club.ann], director => {
      director.delete("{club.home}/crew/{director.name}").status()
    }))

    expect statuses.sorted() == [204, 409]
  })
}
