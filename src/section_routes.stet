// The routes by which a director lays out the stands, and a captain marks them.
import error
import json { Json }
import server/http { Request, Response, SignedIn }
import server/private_rows { Private }
import server/saved_state { Tx }
import server/verbs { Verbs }
import ./access { Viewer }
import ./lookup
import ./names { Name }
import ./seating { Area, AreaPlan, Mark, RowPlan, Seating, Section }
import ./state { State, database, opened }

pub fn add_routes(edit router: http.Router<Text>) {
  router.read("GET /mosaics/:id/sections", list)
  router.read("GET /mosaics/:id/sections/:name", show)
  router.write("PUT /mosaics/:id/sections/:name", lay_out)
  router.write("POST /mosaics/:id/sections/:name/copy", copy_section)
  router.write("DELETE /mosaics/:id/sections/:name", remove)
  router.write("POST /mosaics/:id/sections/:name/marks", mark)
}

data Listing is Json { sections: List<Listed> }
data Listed { name: Text, area: Area }

fn list(caller: SignedIn<Text>, request: Request, id: Str) -> Listing {
  database.read(request, state => {
    named = lookup.sections(state, access.viewer_for(state, caller, id))
    Listing { sections: named.map(((name, section)) => Listed { name, area: section.area }) }
  })
}

data RowView { name: Text, layout: Text }
data SectionView is Json { area: Area, rows: List<RowView> }

fn view(section: Section) -> SectionView {
  rows = section.rows.map(row => RowView { name: row.name, layout: row.layout() })
  SectionView { area: section.area, rows }
}

fn show(caller: SignedIn<Text>, request: Request, id: Str, name: Name) -> SectionView {
  database.read(request, state => {
    view(lookup.section(state, access.viewer_for(state, caller, id), name))
  })
}

type RowPlans = List<RowPlan> where 1 <= it.size <= 200, "must have 1 to 200 rows"
data LayoutPlan is Json { area: AreaPlan, rows: RowPlans, drop_marks: Bool = false }

fn lay_out(
  caller: SignedIn<Text>,
  request: Request,
  id: Str,
  name: Name,
  plan: LayoutPlan,
) -> Response {
  row_names = Set.of(plan.rows.map(row => row.name))
  error.check(row_names.size == plan.rows.size, "two rows have one name", code: "duplicate_row")
  database.write(request, caller, (state, tx) => {
    answer("layout", () => save_layout(edit state, tx, id, name, plan))
  })
}

fn save_layout(edit state: State, tx: Tx, id: Str, name: Str, plan: LayoutPlan) {
  // No mark is lost unless the director says so, and none in any other section.
  claim if succeeds and not plan.drop_marks {
    if opened((old state).sections.row((id, name))) is some(was) and was.has_distinct_rows() {
      opened(state.sections.row((id, name))) is some(now) and now.has_marks_of(was)
    }
  }

  claim state.sections.differs_only_at((old state).sections, (id, name))

  writer = access.writer_for(state, tx, id)
  writer.permit(:direct)
  save_seating(edit state, writer, id, name, plan.area, :planned(plan.rows), plan.drop_marks)
}

data CopyPlan is Json { from: Name, area: AreaPlan, mirror: Bool = false, drop_marks: Bool = false }

fn copy_section(
  caller: SignedIn<Text>,
  request: Request,
  id: Str,
  name: Name,
  plan: CopyPlan,
) -> Response {
  database.write(request, caller, (state, tx) => {
    answer("copy", () => save_copy(edit state, tx, id, name, plan))
  })
}

fn save_copy(edit state: State, tx: Tx, id: Str, name: Str, plan: CopyPlan) {
  claim if succeeds {
    opened((old state).sections.row((id, plan.from))) is some(original)
      and opened(state.sections.row((id, name))) is some(now)
      and now.is_copy_of(original, plan.mirror)
      and plan.area.asks_for(now.area)
  }

  // No bag is lost, nor any mark unless the director says so. The source's bags and seat marks
  // don't come along.
  claim if succeeds and opened(state.sections.row((id, name))) is some(now) {
    if opened((old state).sections.row((id, name))) is some(was) {
      (plan.drop_marks or now.has_marks_of(was))
        and now.has_seat_marks_of(was)
        and if was.has_distinct_rows() { now.has_bags_of(was) and was.has_bags_of(now) }
    } else {
      every row in now.rows { row.bag is none and not row.places.has(:marked_seat) }
    }
  }

  claim state.sections.differs_only_at((old state).sections, (id, name))
  claim if fails { identical(state, old state) }

  writer = access.writer_for(state, tx, id)
  writer.permit(:direct)
  error.check(plan.from != name, "a section can't be copied to itself", code: "same_section")
  copied = Seating.copied(lookup.section(state, writer, plan.from), plan.mirror)
  save_seating(edit state, writer, id, name, plan.area, copied, plan.drop_marks)
}

// Saves a layout or a copy, or gives the first refusal that applies.
fn save_seating(
  edit state: State,
  writer: Viewer,
  id: Str,
  name: Str,
  bounds: AreaPlan,
  wanted: Seating,
  drop_marks: Bool,
) {
  claim state.sections.differs_only_at((old state).sections, (id, name))

  area = bounds.on(lookup.mosaic(state, writer))
    else fail error.bad_request("the area is off the grid", code: "off_grid")
  earlier = Section { area, rows: lookup.find_section(state, writer, name)?.rows else [] }
  if not wanted.has_packed_rows_of(earlier) { fail still_packed() }

  section = earlier.reseated(wanted)
  if not drop_marks and earlier.first_to_lose_marks(section) is some(row) {
    fail WouldLoseMarks { row }
  }

  check_quota(state, writer, name, section)
  state.sections.put((id, name), Private(id, section))
}

// Fails unless the mosaic has room for `section`, in place of any that has its name.
fn check_quota(state: State, writer: Viewer, name: Str, section: Section) {
  others = lookup.sections(state, writer).filter(named => named.0 != name).map(named => named.1)
  if not seating.is_within_quota(others + [section]) {
    fail error.conflict(
      "a mosaic has at most 500 sections, 20,000 rows and 500,000 places",
      code: "too_many_seats",
    )
  }
}

// This isn't an `error.Error`, whose message is logged and so can't have a row's name in it.
data WouldLoseMarks { row: Name }

// The reply to saving a layout or a copy, where `what` says which it is.
fn answer(what: Str, save: fn() fails error.Error | WouldLoseMarks) -> Response {
  save() catch WouldLoseMarks(refusal) {
    message = "row {refusal.row} would lose marks, so correct the {what} or set drop_marks"
    body = json.object().put("error", "would_lose_marks").put("message", message)
    return http.json(409, body.finish())
  }

  http.empty(204)
}

fn still_packed() -> error.Error {
  error.conflict("a row can't be removed while its bag is packed", code: "bag_packed")
}

fn remove(caller: SignedIn<Text>, request: Request, id: Str, name: Name) -> Response {
  database.write(request, caller, (state, tx) => {
    writer = access.writer_for(state, tx, id)
    writer.permit(:direct)
    if lookup.section(state, writer, name).rows.any(row => row.bag is not none) {
      fail still_packed()
    }

    state.sections.remove((id, name))
    http.empty(204)
  })
}

data Marks is Json { marks: List<Mark> }

fn mark(caller: SignedIn<Text>, request: Request, id: Str, name: Name, sent: Marks) -> Response {
  database.write(request, caller, (state, tx) => {
    writer = access.writer_for(state, tx, id)
    writer.permit(:look_after(name))
    var section = lookup.section(state, writer, name)
    for at, each in sent.marks {
      error.check(
        section.mark(each),
        "mark {at} names places that the section lacks",
        code: "no_such_place",
      )
    }

    state.sections.put((id, name), Private(id, section))
    http.empty(204)
  })
}
