import server/scenarios { Reply }
import ./club { Club, fill, paint, with_north }

with scenarios

fn row_a(club: Club) -> Reply { club.cy.get("{club.home}/sections/north/rows/A") }

test "a packing list follows the picture and the marks" {
  with_north(club => {
    list = "{club.home}/sections/north/packing"
    expect club.cy.get(list).json_at("needs") == `{"W":21}`

    expect club.draw(club.ann, 0, [fill("R", 0, 0), paint("B", 5, 2)]).status() == 200
    expect club.mark(club.cy, [("A", 2, 2, "unusable")]).status() == 204
    expect row_a(club).body
      == `{"name":"A","cards":[{"place":1,"color":"R"},{"place":3,"color":"B"}],"needs":{"R":1,"B":1}}`
    expect club.cy.get(list).json_at("needs") == `{"R":19,"B":1}`
    expect club.cy.get(list).json_at("rows.2") == row_a(club).body
    expect club.cy.get("{club.home}/sections/north/rows/Z").status() == 404
  })
}
