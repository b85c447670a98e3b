// The stands. Rows go from top to bottom and places from left to right, as seen from the pitch.
import ./cards { Tally }
import ./mosaic { Height, Mosaic, Width }
import ./names { Name }

// One seat's width of a row. An aisle or an unusable seat takes up room, but gets no card.
pub table Place | symbol: u8 {
  seat          | 'o'
  aisle         | '_'
  unusable      | 'x'
}

pub type Left = Int where 0 <= it < 1_000
pub type Top = Int where 0 <= it < 200

// The part of the grid that a section shows.
pub data Area { x: Left, y: Top, width: Width, height: Height }

pub fn Area.fits(self, grid: Mosaic) -> Bool {
  @x + @width <= grid.width and @y + @height <= grid.height
}

// `bag` is what a captain last said is in the row's bag, or none if it isn't packed.
pub data Row { name: Name, places: List<Place>, bag: Tally? = none }

pub data Section { area: Area, rows: List<Row> }

pub type RowLength = Int where 1 <= it <= 1_000
pub data RowPlan { name: Name, places: RowLength }

// Gives the section these rows. One that it already has keeps its marks and its bag, and grows or
// shrinks at its right end. Returns false if that would drop a row whose bag is packed.
pub fn Section.lay_out(edit self, plans: [RowPlan]) -> Bool {
  if @rows.any(row => row.bag is not none and not plans.any(plan => plan.name == row.name)) {
    return false
  }

  @rows = plans.map(plan => {
    var row = @rows.first_where(each => each.name == plan.name)
      else Row { name: plan.name, places: [] }
    row.places.truncate(plan.places)
    row.places.grow_to(plan.places, :seat)
    row
  })

  true
}

// Places `first` to `last` of a row, counting from 1.
pub data Mark { row: Name, first: Int, last: Int, kind: Place }

// Returns false if the section has no such places.
pub fn Section.mark(edit self, mark: Mark) -> Bool {
  edit row = @rows.first_where(each => each.name == mark.row) else return false
  if not (1 <= mark.first <= mark.last <= row.places.size) { return false }
  for at in mark.first - 1..mark.last { row.places[at] = mark.kind }
  true
}

// The row with a character for each place, as in "oo_oxo".
pub fn Row.layout(self) -> Text {
  var layout = ""
  for place in @places { layout.push(place.symbol) }
  layout
}

// Bounds the work of counting the whole stadium's cards. The largest has a quarter of these places.
pub fn is_within_quota(sections: [Section]) -> Bool {
  sections.size <= 500
    and sections.sum(section => section.rows.size) <= 20_000
    and sections.sum(section => section.rows.sum(row => row.places.size)) <= 500_000
}
