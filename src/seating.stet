// The stands. Rows go from top to bottom and places from left to right, as seen from the pitch.
import ./cards { Tally }
import ./mosaic { Height, Mosaic, Width }
import ./names { Name }

// One seat's width of a row. An aisle or an unusable seat takes up room, but gets no card.
pub table Place | symbol: u8 | is_usable: Bool {
  seat          | 'o'        | true
  aisle         | '_'        | false
  unusable      | 'x'        | false
  marked_seat   | 'o'        | true  // Someone has said that it's a seat.
}

pub type Left = Int where 0 <= it < 1_000
pub type Top = Int where 0 <= it < 200

// The part of the grid that a section shows.
pub data Area { x: Left, y: Top, width: Width, height: Height }

pub fn Area.fits(self, grid: Mosaic) -> Bool {
  @x + @width <= grid.width and @y + @height <= grid.height
}

pub type Span = Int where it >= 1

// An area as it's asked for, which may lie anywhere.
pub data AreaPlan { x: Int, y: Int, width: Span, height: Span }

pub spec fn AreaPlan.asks_for(self, area: Area) -> Bool {
  area.x == @x and area.y == @y and area.width == @width and area.height == @height
}

// Returns none unless it's wholly on the grid.
pub fn AreaPlan.on(self, grid: Mosaic) -> Area? {
  claim (result is not none)
    == (@x >= 0 and @y >= 0 and @x + @width <= grid.width and @y + @height <= grid.height)
  claim if result is some(area) { @asks_for(area) }

  area = Area {
    x: try Left.of(@x),
    y: try Top.of(@y),
    width: try Width.of(@width),
    height: try Height.of(@height),
  }

  if area.fits(grid) { area } else { none }
}

// `bag` is what a captain last said is in the row's bag, or none if it isn't packed.
pub data Row { name: Name, places: List<Place>, bag: Tally? = none }

pub data Section { area: Area, rows: List<Row> }

pub fn Section.row(self, name: Str) -> read Row? { @rows.first_where(row => row.name == name) }

// The next four are for the rules in src/state_rules.stet.
pub fn Section.has_distinct_rows(self) -> Bool {
  every j in 0..@rows.size {
    every i in 0..j { @rows[i].name != @rows[j].name }
  }
}

// Whether they differ only in their marks and bags.
pub fn Section.has_layout_of(self, other: Section) -> Bool {
  @area == other.area and @rows.size == other.rows.size and every at, row in @rows {
    row.name == other.rows[at].name and row.places.size == other.rows[at].places.size
  }
}

// Whether they differ only in their bags.
pub fn Section.has_seats_of(self, other: Section) -> Bool {
  @has_layout_of(other) and every at, row in @rows { row.places == other.rows[at].places }
}

// Whether each bag that's packed in `other` is here too, in a row of the same name.
pub fn Section.has_bags_of(self, other: Section) -> Bool {
  other.rows.all(theirs => {
    theirs.bag is none or @rows.any(row => row.name == theirs.name and row.bag == theirs.bag)
  })
}

// What the row of that name has at an index, if there's such a place.
pub spec fn Section.place(self, name: Str, at: Int) -> Place? { (try @row(name)).places.get(at) }

// Whether each mark of `other` is here too, in a row of the same name. A seat's may go with its
// place.
pub spec fn Section.has_marks_of(self, other: Section) -> Bool {
  every theirs in other.rows {
    every at, place in theirs.places {
      place is :seat
        or @place(theirs.name, at) == some(place)
        or (place is :marked_seat and @place(theirs.name, at) is none)
    }
  }
}

// Whether its seat marks are exactly those of `other` whose places are usable seats here.
pub spec fn Section.has_seat_marks_of(self, other: Section) -> Bool {
  every row in @rows {
    every at, place in row.places {
      if place is :seat | :marked_seat {
        (place is :marked_seat) == (other.place(row.name, at) == some(Place.marked_seat))
      }
    }
  }
}

pub type RowLength = Int where 1 <= it <= 1_000
pub data RowPlan { name: Name, places: RowLength }

// The rows that a layout or a copy gives a section.
pub type Seating = planned(List<RowPlan>) | copied(source: Section, is_mirrored: Bool)

fn Seating.has_row(self, name: Str) -> Bool {
  claim result == match self {
    :planned(plans) => any plan in plans { plan.name == name }
    :copied(source, _) => any theirs in source.rows { theirs.name == name }
  }

  match self {
    :planned(plans) => plans.any(plan => plan.name == name)
    :copied(source, _) => source.row(name) is not none
  }
}

pub fn Seating.has_packed_rows_of(self, section: Section) -> Bool {
  claim result == every row in section.rows { row.bag is none or @has_row(row.name) }

  section.rows.all(row => row.bag is none or @has_row(row.name))
}

pub fn Section.reseated(self, seating: Seating) -> Section {
  match seating {
    :planned(plans) => @laid_out(plans)
    :copied(source, is_mirrored) => @with_seating_of(source, is_mirrored)
  }
}

// Whether this is the row that `plan` asks for, where `earlier` is the one that had its name.
spec fn Row.follows(self, plan: RowPlan, earlier: Row?) -> Bool {
  @name == plan.name
    and @places.size == plan.places
    and @bag == earlier?.bag
    and every at, place in @places {
      place
        == if earlier is some(row) and at < row.places.size { row.places[at] } else { Place.seat }
    }
}

// The section with these rows. One that it already has keeps its marks and its bag, and grows or
// shrinks at its right end.
fn Section.laid_out(self, plans: [RowPlan]) -> Section {
  require every j in 0..plans.size {
    every i in 0..j { plans[i].name != plans[j].name }
  }

  claim result.area == @area and result.rows.size == plans.size
  claim every at, plan in plans { result.rows[at].follows(plan, @row(plan.name)) }
  claim if @has_distinct_rows() and Seating.planned(plans).has_packed_rows_of(self) {
    result.has_bags_of(self) and @has_bags_of(result)
  }

  rows = plans.map(plan => {
    var row = @row(plan.name) else Row { name: plan.name, places: [] }
    row.places.truncate(plan.places)
    row.places.grow_to(plan.places, :seat)
    row
  })

  Section { area: @area, rows }
}

// Whether it has exactly the source's rows and places, or exactly their mirror image.
pub spec fn Section.is_copy_of(self, source: Section, is_mirrored: Bool) -> Bool {
  @rows.size == source.rows.size and every at, theirs in source.rows {
    size = theirs.places.size
    @rows[at].name == theirs.name
      and @rows[at].places.size == size
      and every i, place in theirs.places {
        copied = @rows[at].places[if is_mirrored { size - 1 - i } else { i }]
        if place is :seat | :marked_seat { copied is :seat | :marked_seat } else { copied == place }
      }
  }
}

// The section with the source's rows, but not their bags or seat marks. A row that it already has
// keeps its own.
fn Section.with_seating_of(self, source: Section, is_mirrored: Bool) -> Section {
  require source.has_distinct_rows()
  claim result.area == @area and result.is_copy_of(source, is_mirrored)
  claim result.has_seat_marks_of(self)
  claim if @has_distinct_rows() and Seating.copied(source, is_mirrored).has_packed_rows_of(self) {
    result.has_bags_of(self) and @has_bags_of(result)
  }

  rows = source.rows.map(theirs => {
    own = @row(theirs.name) else Row { name: theirs.name, places: [] }
    own.with_places(if is_mirrored { theirs.places.reversed() } else { theirs.places })
  })

  Section { area: @area, rows }
}

fn Row.with_places(self, theirs: [Place]) -> Row {
  places = List.filled_by(theirs.size, at => {
    if not theirs[at].is_usable { return theirs[at] }
    if @places.get(at) == some(Place.marked_seat) { Place.marked_seat } else { Place.seat }
  })

  Row { ..self, places }
}

// The first row with a mark that `next` loses.
pub fn Section.first_to_lose_marks(self, next: Section) -> Name? {
  claim (result is none) == next.has_marks_of(self)

  @rows.first_where(row => not row.marks_are_in(next.row(row.name)?.places else []))?.name
}

fn Row.marks_are_in(self, places: [Place]) -> Bool {
  every at, place in @places {
    place is :seat or places.get(at) == some(place) or (place is :marked_seat and at >= places.size)
  }
}

// What a place may be marked as, and what that makes it.
pub table Kind | place: Place {
  seat         | :marked_seat
  aisle        | :aisle
  unusable     | :unusable
}

// Places `first` to `last` of a row, counting from 1.
pub data Mark { row: Name, first: Int, last: Int, kind: Kind }

// Returns false if the section has no such places.
pub fn Section.mark(edit self, mark: Mark) -> Bool {
  claim result
    == ((old self).row(mark.row) is some(named)
      and 1 <= mark.first <= mark.last <= named.places.size)
  claim @has_layout_of(old self)
    and every at, row in @rows { identical(row.bag, old @rows[at].bag) }
  claim if (old self).has_distinct_rows() {
    every at, row in @rows {
      every i, place in row.places {
        place
          == if result and row.name == mark.row and mark.first <= i + 1 <= mark.last {
            mark.kind.place
          } else {
            old @rows[at].places[i]
          }
      }
    }
  }

  edit row = @rows.first_where(each => each.name == mark.row) else return false
  if not (1 <= mark.first <= mark.last <= row.places.size) { return false }
  for at in mark.first - 1..mark.last { row.places[at] = mark.kind.place }
  true
}

// The row with a character for each place, as in "oo_oxo".
pub fn Row.layout(self) -> Text {
  var layout = ""
  for place in @places { layout.push(place.symbol) }
  layout
}

// Bounds the work of counting the whole stadium's cards. The largest has a quarter of these places.
pub fn is_within_quota(sections: [Section]) -> Bool {
  sections.size <= 500
    and sections.sum(section => section.rows.size) <= 20_000
    and sections.sum(section => section.rows.sum(row => row.places.size)) <= 500_000
}
