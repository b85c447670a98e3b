# Stadium Card Mosaic

An HTTP service where supporters paint one layered stadium mosaic together. It merges their strokes,
even those made offline, and keeps contested squares for the art director. It then samples the
picture onto uneven rows of seats, and gives each row's cards in order, the corrections for bags
that are already packed, and the colors that the club is short of. The director sees what a change
to the picture would cost, and approves the version that everyone packs.

## Running it

    stet build && tmp/main

It listens on `HOST` and `PORT` (127.0.0.1 and 8080), and keeps its data in `DATA` (data/), where it
sets aside up to 350 MB. Give it at least 512 MB of memory. If it's called by a domain name, list
that in `HOSTS`.

**Set `JOIN_CODE` before strangers can reach the service.** Without it anyone may join, and a member
can fill the disk, which stops everyone's work. With it, only those who know the code can join. It
needs at least 12 characters, or the service won't start. Guesses aren't limited, so make it random,
as with `openssl rand -hex 12`. To change it, restart the service. Those who have already joined
stay members.

```sh
field() { sed -E "s/.*\"$1\":\"([^\"]*)\".*/\1/"; }
token=$(curl -s 127.0.0.1:8080/join --json '{"name":"dee","password":"a long password"}' | field token)
api() { curl -s -w '\n' -H "Authorization: Bearer $token" -X "$1" "127.0.0.1:8080$2" ${3:+--json "$3"}; }

m=/mosaics/$(api POST /mosaics '{"title":"Derby","width":6,"height":2,"background":"W",
  "palette":{"W":{"name":"white","stock":50},"R":{"name":"red","stock":1}}}' | field id)
api POST $m/layers '{"name":"flag"}'
api PUT $m/sections/north '{"area":{"x":0,"y":0,"width":6,"height":2},
  "rows":[{"name":"B","places":6},{"name":"A","places":4}]}'
api POST $m/sections/north/marks '{"marks":[{"row":"A","first":3,"last":3,"kind":"aisle"}]}'
api PUT $m/sections/north/rows/A/bag '{"packed":{"W":3}}'

api POST $m/layers/flag/strokes '{"base":0,"strokes":[
  {"tool":"paint","color":"R","squares":[{"x":2,"y":0},{"x":1,"y":1}]},
  {"tool":"fill","color":"R","at":{"x":0,"y":0}}]}'
api GET $m/picture                # {"lines":["RRRWWW","RRWWWW"],"draft":"…"}
api GET $m/sections/north/rows/A  # R, W and W, so add one R to the bag and remove one W
api GET $m/shortages              # red: 4 needed, 1 in stock, 3 short

api POST $m/versions "{\"draft\":\"$(api GET $m/picture | field draft)\"}"
api POST $m/layers/flag/strokes '{"base":1,"strokes":[{"tool":"shift","right":1,"down":0}]}'
api GET $m/work                   # for version 1: row B is unpacked, and row A is wrong
api GET $m/changes                # the shift would change 2 seats of row B, and 2 of row A
```

## The API

Bodies are JSON, and an error is `{"error": code, "message": text}`. `POST /join` and `POST /login`
take a `name` and a `password`, and return the bearer `token` that the other routes need, for 30
days or until `POST /logout`. If `JOIN_CODE` is set, a join also needs exactly that as its `code`,
or it gets 403 `bad_join_code`. A write that's retried within 30 days under the same
`Idempotency-Key` header is done only once. Send one with strokes, or a retried shift moves the
layer twice.

A member may hold 100 tokens at once. Only a login beyond that ends one early: of her 32 oldest,
the one that was used least recently.

A color is one letter or digit, and `.` is no color. Squares count from 0 at the top left. Layers,
sections and rows have names of up to 40 letters, digits, dashes and underscores.

`POST /mosaics` starts a mosaic, as above, with you as its director, and `GET /mosaics` lists yours.
A list that has a `next` goes on at `?from=` that. The other routes are under `/mosaics/ID`. Anyone
in the crew may use those that read, and a director may use them all.

| Route | Who else may write | What it does |
|-|-|-|
| `GET` | | Shows the title, grid and palette |
| `PUT /palette/COLOR` | | Adds or restocks a color: `{name, stock}` |
| `GET /crew` | | Lists the crew |
| `PUT /crew/MEMBER` | | Sets a member's `role` (`director`, `artist` or `captain`), and the `sections` that they captain, which any role may have |
| `DELETE /crew/MEMBER` | That member | Takes them off the crew |
| `GET /layers` | | Lists the layers from the bottom up |
| `POST /layers` | Artists | Adds a clear layer on top: `{name}` |
| `PATCH /layers/NAME` | | Sets its `position` (0 is the bottom) or whether it's `hidden` |
| `GET /layers/NAME` | | Gives its `revision` and `lines`, or with `?revision=`, an older one's or an artist's `own_copy` |
| `POST /layers/NAME/strokes` | Artists | Merges `{base, strokes}` |
| `GET /layers/NAME/contests` | | Lists contested squares, each with its `current` color and `proposals`. It takes `?limit=`. A shift reorders the list, so start again after one |
| `POST /layers/NAME/rulings` | | Gives contested squares any color: `{base, color, squares}`, where `base` is the `revision` of that list |
| `GET /picture` | | Flattens the layers that aren't hidden over the background, and gives those `lines` and their `draft` |
| `POST /versions` | | Approves `{draft}`, or goes back with `{restore: N}`, and gives the new version's `number` |
| `GET /versions`, `GET /versions/N` | | Lists the `versions`, oldest first, each with its `number`, `by` and any `restore`, or shows one with its `lines` |
| `GET /sections`, `GET /sections/NAME` | | Lists the sections, or shows one's rows, as in `oo_oxo`: `o` is a seat, `_` an aisle and `x` unusable |
| `PUT`, `DELETE /sections/NAME` | | Lays out `{area, rows, drop_marks}`, or removes it |
| `POST /sections/NAME/copy` | | Gives it another section's seating: `{from, area, mirror, drop_marks}` |
| `POST /sections/NAME/marks` | Its captains | Marks places `first` to `last` of rows as `seat`, `aisle` or `unusable` |
| `GET /sections/NAME/packing` | | Gives the section's `needs`, and the following for each row |
| `GET /sections/NAME/rows/ROW` | | Gives its `cards` in order, its `needs`, and its `bag` with what to `add` and `remove` |
| `PUT`, `DELETE /sections/NAME/rows/ROW/bag` | Its captains | Records what's in the bag, `{packed}`, or that it isn't packed. Send it again once it's corrected |
| `GET /shortages` | | Gives each color's `needed`, `stock` and `short`, for the whole stadium |
| `GET /work` | | Gives the `rows` that aren't ready, each with its `section`, `row`, `needs` and `bag`, and the stadium's `totals` |
| `GET /changes` | | Shows what approving the draft would cost. It takes `?since=` and `?to=` |

**Strokes.** An artist fetches a layer, works on their copy for as long as they like, and sends the
strokes with the `revision` that they fetched as `base`. A stroke's `tool` is `paint` or `fill`, as
above, or `shift`, with distances `right` and `down` that may be negative. The reply has the shared
layer's new `revision`, and how many squares were `contested`. To go on without fetching the layer,
send the reply's `own_copy` as the next `base`. That copy hasn't seen anyone else's later work.

An artist's own uploads count as unseen work too, unless her `base` has them, since the requests
can't show whether she has one copy or two. So a second upload from one `base` can be contested by
her own first. Sending `own_copy` avoids that.

**Seats.** Rows go from top to bottom, and places from left to right, as seen from the pitch. Each
row is stretched over its section's whole area, and a seat takes the color under its middle. Places
count from 1 and include aisles, so a mark never moves the picture. In a layout or a copy, an area
that isn't wholly on the grid gets 400 `off_grid`, and one whose width or height is under 1 gets 400
`bad_request`.

A layout that would lose an aisle or an unusable seat, by shortening its row or leaving the row out,
gets 409 `would_lose_marks` and changes nothing. The message names the first such row, in the
section's present order. With `"drop_marks": true` it goes ahead, and the marks on the places that
go are gone for good: if the row grows again, its new places are usable seats.

**Copies.** A copy gives a new or an existing section the rows, aisles and unusable seats of the
section `from`, on an `area` of its own. With `"mirror": true` each row is turned left to right,
though the picture isn't. The source's bags aren't copied, its seat marks are copied as plain seats,
and the two sections aren't linked. A missing source gets 404, a copy of a section to itself 400
`same_section`, and a copy that's over the mosaic's limits 409 `too_many_seats`.

A copy never silently wipes what was done in the section. A row that keeps its name keeps its
bag, and if the source lacks a packed row, the copy gets 409 `bag_packed`. If it would clear,
change or cut off an aisle or an unusable seat, or turn a marked seat into either of those, it
gets 409 `would_lose_marks`, which names the first such row in the section's present order. With
`"drop_marks": true` it goes ahead whatever marks it replaces, and the other refusals still apply.

A seat mark lasts through layouts and copies, as long as its place stays a usable seat in a row of
that name. It doesn't stop a row from being shortened or left out. Earlier releases didn't save seat
marks, so a seat that was marked under one counts as plain until it's marked again.

**Versions.** Until a mosaic has a version, its packing lists, rows, shortages and `/work` follow the
artists' latest work. After that they use the latest version's picture, while layouts, marks, bags
and stock still count at once. Each of those replies has its `version`, which is 0 if there's none.

A `draft` stands for exactly the picture's lines. If they're different by the time that a director
sends it, she gets 409 `picture_changed`. Open contests don't stop an approval, and stay open. Every
approval or restore makes a new version, up to 1,000, and then gets 409 `too_many_versions`. A body
with both fields or neither gets 400, and a version that doesn't exist gets 404.

**What's left to do.** A row is unpacked if it has a usable seat and no bag, wrong if its bag has
anything to add or remove, and otherwise ready. `totals` counts the `unpacked`, `wrong` and `ready`
rows, and sums the bags' corrections by color in `add` and `remove`, which never cancel each other.

**What a change costs.** `/changes` compares the picture that's being packed, or version `since`,
with the draft, or version `to`. Both use the present seats, bags and stock. Its `rows` are those in
which a usable seat changes color, each with its `section`, `row`, how many `seats` change, and its
`bag` for the second picture. Its `totals` and `colors` are what `/work` and `/shortages` would give
for that picture, and without `to` it has the `draft` to approve. Both routes list rows by section,
as `GET /sections` does, and then in the section's order, with no pages.

## What's proved, and what's tested

The proofs trust Stet to keep what's saved, and to say who is signed in. They leave these to tests:
- That a valid request is accepted. That's only proved of a ruling.
- Reading and writing the JSON, including the `lines` of a layer or a picture.
- That a route hands the right things to the proved code, and sends back its answer. For example,
  it's only tested that `/changes` compares the two pictures that were asked for.

Below, a layer's square is still the same square after a shift has moved it.

**Proved of an upload,** from the saved base to the saved result:
- The artist's copy is exactly the saved revision that they name, with their strokes made in order.
  Each fill inks exactly the patch that it starts in, on the copy as the strokes before it left it.
- Nothing is changed or contested that no stroke inked on that copy, whatever others have done.
- It never overwrites a contested square, or one that an upload has changed or a director has ruled
  on since the artist's base, even if it's back to the color that they saw. For this, each square
  has a *stamp*: the revision that last worked on it. Work that was saved before there were stamps
  is only protected if the color differs.
- Each square that the artist changed either lands or is saved as a proposal, and it lands if it
  isn't in dispute. Their shifts are added to the layer's. No other layer or proposal changes.

A stroke that leaves a square as it was in the artist's base isn't a change. So it's neither
protected nor proposed, and anyone else's color wins there.

**Proved of a ruling:** it colors just its own squares, and closes all of their proposals and no
others. It's only saved if they were all contested, with no proposal newer than its `base`.
A director's ruling on such squares, in a color of the palette, is accepted even if the layer's
history is full.

**Proved of a layout,** from the saved section to the saved result: unless it has `drop_marks`, every
aisle and unusable seat is still there, in a row of the same name. No other section changes.

**Proved of an area** in a layout or a copy: it passes just if it's wholly on the grid.

**Proved of a copy,** from the saved sections to the saved result: the section has the area that was
asked for, and exactly the source's seating or, if asked, its mirror image. It keeps every bag, and
every seat mark whose place is still a usable seat, and gains none of either. Unless it has
`drop_marks`, it keeps every aisle and unusable seat, and turns no marked seat into either. No other
section changes, and a refused copy changes nothing.

**Proved of joining:** if the service has a join code, an account is only made for a request whose
`code` equals it. No other route may call the library's functions that add a member. Reading the
code from `JOIN_CODE` is only tested.

**Proved of an approval:** it makes the next version, up to 1,000, in the name of whoever sent it.
The version's picture matches the `draft` that was sent, or is that of the version that's restored,
and it reads back as it was saved. Two things are only tested: that a draft (a SHA-256 hash) stands
for just the lines that the director was shown, and that one that's out of date is refused.

**Proved of the lists:**
- Each square of the picture has the color of the highest visible layer that has one there, or else
  the background.
- Once there's a version, the picture to pack is the latest version's, whatever the layers show.
  That it follows the layers until then is only tested.
- A packing list has exactly one card for each usable seat, in order, and none for other places.
  A card has the picture's color under its seat's middle, and the needs count those cards.
- A bag plus its additions, less its removals, is its row's needs. No card is removed that isn't
  in the bag, and no color goes both in and out.
- Each color of the palette is listed. Its `needed` is the number of seats that hold it up, and its
  shortage is exactly how far that is over its stock.
- The totals count exactly the unpacked, wrong and ready rows. They add up each bag's additions and
  removals apart, with no zeros.
- Of each section, `/work` lists just the rows that aren't ready, and `/changes` just those in which
  a usable seat changes color, in order and with the right needs, seats and corrections. A row that
  `/changes` leaves out has the same cards and corrections for both pictures. Joining the sections'
  rows into one list is only tested.
- A row that keeps its name in a new layout keeps its bag, and the marks on the places that stay,
  even with `drop_marks`. A mark changes just its own places. That the layout or mark is then saved
  as it was asked for is only tested.
- Packing a row saves its bag, and changes no seat or other bag.

**Proved of every route,** including any that's added later (`State.rules` in src/state.stet):
- Only a director changes the palette, the crew (though anyone may leave) or a section's area and
  rows, or settles a proposal. Only artists and directors change layers. A captain only marks and
  packs, and only in their own sections. That an artist can't hide or restack a layer is only tested.
- A packed bag outlasts any change to its section's layout or marks, and its row and its section
  can't be removed.
- A section is laid out on the grid, with rows of different names. A mosaic keeps its size, its
  background and its colors. A saved revision never changes.
- Only a director makes a version, and a version never changes. A change that makes one leaves the
  layers, contests, sections, bags and stock alone, so no stroke or ruling can make one.
- Whatever recolors a layer's square stamps it. A contested square keeps its color and its proposals
  until a director settles them all at once.
- A mosaic's title, palette, layers, proposals, versions and sections are only read for a member of
  its crew. That check refuses everyone else in the same way, whether or not the mosaic exists. That
  the crew list, the names of layers and sections and the number of versions are kept private is
  only tested.

All but the last two are also checked on every change.

**Checked as it runs, and not proved:** a mosaic has a director; the quotas on crews, layers and
mosaics; and a revision that's read has no stamp later than its own number.

**Only tested:**
- Whole sessions, which are compared with a plain model. They have three layers that are hidden and
  restacked, two offline artists, rulings and approvals from an old view, restores, and two sections
  that are laid out, copied, marked, packed and removed. The layers, contests, picture, packing
  lists, shortages, `/work` and `/changes` are read as they go.
- That the corrections, totals and shortages in `/changes` are those that follow the approval.
- Adding and restacking layers, the list of contests, an upload's `contested` count, and the other
  quotas.
- Which refusal a layout or a copy gets, and which row `would_lose_marks` names.
- That a short join code stops the service, that a refused join doesn't show whether its name is
  taken, and that the code is in no reply, log or file.
- That no reply tells an outsider that a mosaic exists. How long a reply takes isn't compared.
- Which status each role gets, requests that race, and retries after a crash or a bad disk.
- How long a token lasts, and which one a login ends.
- That small uploads and rulings take little of a layer's history, whatever an upload's base is.
  slow/history.stet, which is run by hand, tries that on the largest grid.
- That one member's contests, seats, history, versions and appointments don't stay in memory
  (test/stranger.stet and test/crews.stet). A member can still fill the disk.
- The largest requests, on the built server (test/largest.stet). With 32 full layers of thin
  stripes on the largest grid, flattening them takes up to a second. That's done for the picture,
  `/changes` and an approval, and for the lists until there's a version. If the layers change during
  an approval, it's done again, and other writes wait for that.
- That the picture, the packing lists, the shortages, `/work`, `/changes` and the contests are
  served when they take about as long as the server's limit on processor time (test/cpu_limit.stet).
