# Stadium Card Mosaic

This is an HTTP service for a football supporters' club that plans a giant picture, made by fans who
hold up colored cards. The club paints the picture together, even while some of its members are
offline. The service then works out which card goes on each seat, what to change in the bags that
are already packed, and which colors the club is short of.

## How it works

Anyone who has joined the service is a *member*, and may start a *mosaic*. That's one picture, on a
grid of squares. It has a *palette* of colors, each with the club's *stock* of those cards, which
includes the ones that are already packed. The members who work on a mosaic are its *crew*, and each
has one of three roles:

- An *artist* paints the picture.
- A *captain* looks after some parts of the stadium, by marking their seats and packing their cards.
- A *director* may do all of that. She also appoints the crew, keeps the palette, lays out the
  seating, settles the artists' disputes and approves the picture.

The picture is a stack of *layers* over a background color, and a layer is clear wherever nobody has
painted it. An artist makes *strokes* on their own copy of a layer, and sends them as an *upload*,
which gives the layer a new *revision*. If a stroke clashes with work that its artist hadn't seen,
that square is *contested*. It keeps its color, and this stroke and any later ones are kept as
*proposals*, until a director makes a *ruling*. What the layers show now is the artists' *draft*.
When a director approves the draft, it becomes a numbered *version*, which is the picture to pack.

The stadium is made of *sections*, and each shows one rectangular *area* of the grid. A section has
rows, which may differ in length, and each *place* in a row is a usable seat, an aisle or an
unusable seat. The cards for one row go in one *bag*. If the picture or the seats change after a bag
is packed, the service lists the cards to add to it and the cards to remove.

## Running it

Build the service and start it:

    stet build && tmp/main

Then run this in another terminal. It needs curl 7.82 or later. Dee joins, starts a mosaic, lays out
a section and packs a bag. She then paints, reads what to pack, approves the picture, and sees what
a further change would cost.

```sh
field() { sed -E "s/.*\"$1\":\"([^\"]*)\".*/\1/"; }
token=$(curl -s 127.0.0.1:8080/join --json '{"name":"dee","password":"a long password"}' | field token)
api() { curl -s -w '\n' -H "Authorization: Bearer $token" -X "$1" "127.0.0.1:8080$2" ${3:+--json "$3"}; }

m=/mosaics/$(api POST /mosaics '{"title":"Derby","width":6,"height":2,"background":"W",
  "palette":{"W":{"name":"white","stock":50},"R":{"name":"red","stock":1}}}' | field id)
api POST $m/layers '{"name":"flag"}'
api PUT $m/sections/north '{"area":{"x":0,"y":0,"width":6,"height":2},
  "rows":[{"name":"B","places":6},{"name":"A","places":4}]}'
api POST $m/sections/north/marks '{"marks":[{"row":"A","first":3,"last":3,"kind":"aisle"}]}'
api PUT $m/sections/north/rows/A/bag '{"packed":{"W":3}}'

api POST $m/layers/flag/strokes '{"base":0,"strokes":[
  {"tool":"paint","color":"R","squares":[{"x":2,"y":0},{"x":1,"y":1}]},
  {"tool":"fill","color":"R","at":{"x":0,"y":0}}]}'
api GET $m/picture                # {"lines":["RRRWWW","RRWWWW"],"draft":"…"}
api GET $m/sections/north/rows/A  # R, W and W, so add one R to the bag and remove one W
api GET $m/shortages              # red: 4 needed, 1 in stock, 3 short

api POST $m/versions "{\"draft\":\"$(api GET $m/picture | field draft)\"}"
api POST $m/layers/flag/strokes '{"base":1,"strokes":[{"tool":"shift","right":1,"down":0}]}'
api GET $m/work                   # for version 1: row B is unpacked, and row A is wrong
api GET $m/changes                # the shift would change 2 seats of row B, and 2 of row A
```

### Running it for a club

The service listens on `HOST` and `PORT` (127.0.0.1 and 8080), and keeps its data in `DATA` (data/),
where it sets aside up to 350 MB. Give it at least 512 MB of memory. If it's called by a domain
name, list that in `HOSTS`.

**Set `JOIN_CODE` before strangers can reach the service.** Without it anyone may join, and a member
can fill the disk, which stops everyone's work. With it, only those who know the code can join. It
needs at least 12 characters, or the service won't start. Guesses aren't limited, so make it random,
as with `openssl rand -hex 12`. To change it, restart the service. Those who have already joined
stay members.

**Take a backup before you run a newer release.** An older release can't open data that a newer one
has upgraded. To take one, stop the service and copy the `DATA` folder.

**After you restore a backup, artists must fetch their layers again before they upload.** Revision
numbers are then given out again, so the number on an artist's old copy may stand for a different
picture, and the service can't tell.

## The API

Bodies are JSON, and an error is `{"error": code, "message": text}`. `POST /join` and `POST /login`
take a `name` and a `password`, and return the bearer `token` that the other routes need, for 30
days or until `POST /logout`. If `JOIN_CODE` is set, a join also needs exactly that as its `code`,
or it gets 403 `bad_join_code`. A write that's retried within 30 days under the same
`Idempotency-Key` header is done only once. Send one with strokes, or a retried shift moves the
layer twice.

A color is one letter or digit, and `.` is no color. Squares count from 0 at the top left.

`POST /mosaics` starts a mosaic, as above, with you as its director, and `GET /mosaics` lists yours.
A list that has a `next` goes on at `?from=` that. The other routes are under `/mosaics/ID`. Anyone
in the crew may use those that read, and a director may use them all. Anyone outside it gets 404.

| Route | Who else may write | What it does |
|-|-|-|
| `GET` | | Shows the title, grid and palette |
| `PUT /palette/COLOR` | | Adds or restocks a color: `{name, stock}` |
| `GET /crew` | | Lists the crew |
| `PUT /crew/MEMBER` | | Sets a member's `role` (`director`, `artist` or `captain`), and the `sections` that they captain, which any role may have |
| `DELETE /crew/MEMBER` | That member | Takes them off the crew |
| `GET /layers` | | Lists the layers from the bottom up |
| `POST /layers` | Artists | Adds a clear layer on top: `{name}` |
| `PATCH /layers/NAME` | | Sets its `position` (0 is the bottom) or whether it's `hidden` |
| `GET /layers/NAME` | | Gives its `revision` and `lines`, or with `?revision=`, an older one's or an artist's `own_copy` |
| `POST /layers/NAME/strokes` | Artists | Merges `{base, strokes}` |
| `GET /layers/NAME/contests` | | Lists contested squares, each with its `current` color and `proposals`. It takes `?limit=`. A shift reorders the list, so start again after one |
| `POST /layers/NAME/rulings` | | Gives contested squares any color: `{base, color, squares}`, where `base` is the `revision` of that list |
| `GET /picture` | | Flattens the layers that aren't hidden over the background, and gives those `lines` and their `draft` |
| `POST /versions` | | Approves `{draft}`, or goes back with `{restore: N}`, and gives the new version's `number` |
| `GET /versions`, `GET /versions/N` | | Lists the `versions`, oldest first, each with its `number`, `by` and any `restore`, or shows one with its `lines` |
| `GET /sections`, `GET /sections/NAME` | | Lists the sections, or shows one's rows, as in `oo_oxo`: `o` is a seat, `_` an aisle and `x` unusable |
| `PUT`, `DELETE /sections/NAME` | | Lays out `{area, rows, drop_marks}`, or removes it |
| `POST /sections/NAME/copy` | | Gives it another section's seating: `{from, area, mirror, drop_marks}` |
| `POST /sections/NAME/marks` | Its captains | Marks places `first` to `last` of rows as `seat`, `aisle` or `unusable`. A place that's marked as `seat` has a *seat mark* |
| `GET /sections/NAME/packing` | | Gives the section's `needs`, and the following for each row |
| `GET /sections/NAME/rows/ROW` | | Gives its `cards` in order, its `needs`, and its `bag` with what to `add` and `remove` |
| `PUT`, `DELETE /sections/NAME/rows/ROW/bag` | Its captains | Records what's in the bag, `{packed}`, or that it isn't packed. Send it again once it's corrected |
| `GET /shortages` | | Gives each color's `needed`, `stock` and `short`, for the whole stadium |
| `GET /work` | | Gives the `rows` that aren't ready, each with its `section`, `row`, `needs` and `bag`, and the stadium's `totals` |
| `GET /changes` | | Shows what approving the draft would cost. It takes `?since=` and `?to=` |

**Strokes.** An artist fetches a layer, works on their copy for as long as they like, and sends the
strokes with the `revision` that they fetched as `base`. A stroke's `tool` is `paint` or `fill`, as
above, or `shift`, with distances `right` and `down` that may be negative. The reply has the shared
layer's new `revision`, and how many squares were `contested`. To go on without fetching the layer,
send the reply's `own_copy` as the next `base`. That copy hasn't seen anyone else's later work.

An upload counts by its result. A square that ends up as it was in the artist's base isn't a change,
so it's neither protected nor proposed, and anyone else's color wins there.

An artist's own uploads count as unseen work too, unless her `base` has them, since the requests
can't show whether she has one copy or two. So a second upload from one `base` can be contested by
her own first. Sending `own_copy` avoids that.

**Seats.** Rows go from top to bottom, and places from left to right, as seen from the pitch. Each
row is stretched over its section's whole area, and a seat takes the color under its middle. Places
count from 1 and include aisles, so a mark never moves the picture. In a layout or a copy, an area
that isn't wholly on the grid gets 400 `off_grid`, and one whose width or height is under 1 gets 400
`bad_request`.

When a section is laid out again, a row that keeps its name keeps its bag and its marks, and grows
or shrinks at its right end. Removing a packed row, or its section, gets 409 `bag_packed`.

A layout that would lose an aisle or an unusable seat, by shortening its row or leaving the row out,
gets 409 `would_lose_marks` and changes nothing. The message names the first such row, in the
section's present order. With `"drop_marks": true` it goes ahead, and the marks on the places that
go are gone for good: if the row grows again, its new places are usable seats.

**Copies.** A copy gives a new or an existing section the rows, aisles and unusable seats of the
section `from`, on an `area` of its own. With `"mirror": true` each row is turned left to right,
though the picture isn't. The source's bags aren't copied, its seat marks are copied as plain seats,
and the two sections aren't linked. A missing source gets 404, and a copy of a section to itself 400
`same_section`.

A copy never silently wipes what was done in the section. A row that keeps its name keeps its
bag, and if the source lacks a packed row, the copy gets 409 `bag_packed`. If it would clear,
change or cut off an aisle or an unusable seat, or turn a marked seat into either of those, it
gets 409 `would_lose_marks`, which names the first such row in the section's present order. With
`"drop_marks": true` it goes ahead whatever marks it replaces, and the other refusals still apply.

A seat mark lasts through layouts and copies, as long as its place stays a usable seat in a row of
that name. It doesn't stop a row from being shortened or left out. Earlier releases didn't save seat
marks, so a seat that was marked under one counts as plain until it's marked again.

**Versions.** Until a mosaic has a version, its packing lists, rows, shortages and `/work` follow
the artists' latest work. After that they use the latest version's picture, while layouts, marks,
bags and stock still count at once. Each of those replies has its `version`, which is 0 if there's
none.

A `draft` stands for exactly the picture's lines, so it works again if the picture comes back. If
they're different by the time that a director sends it, she gets 409 `picture_changed`. Open
contests don't stop an approval, and stay open. Every approval or restore makes a new version. A
body with both fields or neither gets 400, and a version that doesn't exist gets 404.

**What's left to do.** A row is unpacked if it has a usable seat and no bag, wrong if its bag has
anything to add or remove, and otherwise ready. `totals` counts the `unpacked`, `wrong` and `ready`
rows, and sums the bags' corrections by color in `add` and `remove`, which never cancel each other.

**What a change costs.** `/changes` compares the picture that's being packed, or version `since`,
with the draft, or version `to`. Both use the present seats, bags and stock. Its `rows` are those in
which a usable seat changes color, each with its `section`, `row`, how many `seats` change, and its
`bag` for the second picture. Its `totals` and `colors` are what `/work` and `/shortages` would give
for that picture, and without `to` it has the `draft` to approve. Both routes list rows by section,
as `GET /sections` does, and then in the section's order, with no pages.

## Limits

| What | At most | Beyond that |
|-|-|-|
| A grid | 1,000 squares wide and 200 high | 400 |
| The name of a layer, a section or a row | 40 letters, digits, dashes and underscores | 400, or 404 in a path |
| A mosaic's title, or a color's name | 100 characters | 400 |
| The cards of one color, in stock or in a bag | 100 million | 400 |
| A section | 200 rows of 1,000 places | 400 |
| The sections that one member captains in a mosaic | 500 | 400 |
| An upload's strokes | 10,000 | 400 |
| The squares that one upload fills | 5 million | 422 `too_much_filling` |
| The body of an upload or a ruling | 8 MB | 413 |
| Any other body | 64 KB, which is about 1,000 marks | 413 |
| The mosaics that one member starts | 200 | 409 |
| A mosaic's crew | 2,000 members | 409 |
| A mosaic's layers | 32 | 409 |
| A mosaic's seating | 500 sections, 20,000 rows and 500,000 places | 409 `too_many_seats` |
| A mosaic's versions | 1,000 | 409 `too_many_versions` |
| A layer's open proposals | Those from 5,000 uploads, or for 600,000 squares | 409 `too_many_contests` |
| A layer's history | About 1 GB of revisions | 409 `history_full` |
| One member's `Idempotency-Key`s | 100,000 in 30 days | 429 for a write with a further one |
| One member's tokens | 100 at once | A login ends the least recently used of her 32 oldest |

Old revisions are never forgotten, so a layer's history can fill up. That takes tens of thousands of
small uploads, or a few hundred that each recolor most of the largest grid. An upload is small if it
changes few squares, so one fill can be a large one. A layer whose history is full still takes
rulings, but no more uploads, even from an artist who was offline.

Nothing limits what a member stores in all, so one can fill the disk, and every club then gets 507.
A read that takes over a quarter of a second may get 429 while many others like it are under way.

## What's proved, and what's tested

`stet prove` shows that the claims in the code hold for every input, and `stet test --scripts` tries
the service on examples. The proofs trust Stet to keep what's saved, and to say who is signed in.

Three things are left to tests throughout. One is that a valid request is accepted, which is only
proved of a ruling. Another is reading and writing the JSON, including the `lines` of a layer or a
picture. The third is that a route hands the right things to the proved code, and sends back its
answer. For example, it's only tested that `/changes` compares the two pictures that were asked for.

### Proved

Below, a layer's square is still the same square after a shift has moved it.

**Uploads.** These hold from the saved base to the saved result:
- The artist's copy is exactly the saved revision that they name, with their strokes made in order.
  Each fill inks exactly the region of one color that it starts in, on the copy as the strokes
  before it left it.
- Nothing is changed or contested that no stroke inked on that copy, whatever others have done.
- An upload never overwrites a contested square, or one that an upload has changed or a director has
  ruled on since the artist's base, even if it's back to the color that they saw. For this, each
  square has a *stamp*: the revision that last worked on it. Work that was saved before there were
  stamps is only protected if the color differs.
- Each square that the artist changed either lands or is saved as a proposal, and it lands if it
  isn't in dispute. Their shifts are added to the layer's. No other layer or proposal changes.

**Rulings.** A ruling colors just its own squares, and closes all of their proposals and no
others. It's only saved if they were all contested, with no proposal newer than its `base`.
A director's ruling on such squares, in a color of the palette, is accepted even if the layer's
history is full.

**Layouts.** Unless a layout has `drop_marks`, every aisle and unusable seat is still in the section
that's saved, in a row of the same name. No other section changes.

**Areas.** The area of a layout or a copy passes just if it's wholly on the grid.

**Copies.** The section that's saved has the area that was asked for, and exactly the source's
seating or, if asked, its mirror image. It keeps every bag, and every seat mark whose place is still
a usable seat, and gains none of either. Unless the copy has `drop_marks`, it keeps every aisle and
unusable seat, and turns no marked seat into either. No other section changes, and a refused copy
changes nothing.

**Joining.** If the service has a join code, an account is only made for a request whose
`code` equals it. No other route may call the library's functions that add a member. Reading the
code from `JOIN_CODE` is only tested.

**Approvals.** An approval makes the next version, up to 1,000, in the name of whoever sent it.
The version's picture matches the `draft` that was sent, or is that of the version that's restored,
and it reads back as it was saved. Two things are only tested: that a draft (a SHA-256 hash) stands
for just the lines that the director was shown, and that one that's out of date is refused.

**The lists.** These hold of the picture, the seats, the bags and what's listed of them:
- Each square of the picture has the color of the highest visible layer that has one there, or else
  the background.
- Once there's a version, the picture to pack is the latest version's, whatever the layers show.
  That it follows the layers until then is only tested.
- A packing list has exactly one card for each usable seat, in order, and none for other places.
  A card has the picture's color under its seat's middle, and the needs count those cards.
- A bag plus its additions, less its removals, is its row's needs. No card is removed that isn't
  in the bag, and no color goes both in and out.
- Each color of the palette is listed. Its `needed` is the number of seats that hold it up, and its
  shortage is exactly how far that is over its stock.
- The totals count exactly the unpacked, wrong and ready rows. They add up each bag's additions and
  removals apart, with no zeros.
- Of each section, `/work` lists just the rows that aren't ready, and `/changes` just those in which
  a usable seat changes color, in order and with the right needs, seats and corrections. A row that
  `/changes` leaves out has the same cards and corrections for both pictures. Joining the sections'
  rows into one list is only tested.
- A row that keeps its name in a new layout keeps its bag, and the marks on the places that stay,
  even with `drop_marks`. A mark changes just its own places. That the layout or mark is then saved
  as it was asked for is only tested.
- Packing a row saves its bag, and changes no seat or other bag.

**Every route.** These also hold of any route that's added later (`State.rules` in src/state.stet):
- Only a director changes the palette, the crew (though anyone may leave) or a section's area and
  rows, or settles a proposal. Only artists and directors change layers. A captain only marks and
  packs, and only in their own sections. That an artist can't hide or restack a layer is only
  tested.
- A packed bag outlasts any change to its section's layout or marks, and its row and its section
  can't be removed.
- A section is laid out on the grid, with rows of different names. A mosaic keeps its size, its
  background and its colors. A saved revision never changes.
- Only a director makes a version, and a version never changes. A change that makes one leaves the
  layers, contests, sections, bags and stock alone, so no stroke or ruling can make one.
- Whatever recolors a layer's square stamps it. A contested square keeps its color and its proposals
  until a director settles them all at once.
- A mosaic's title, palette, layers, proposals, versions and sections are only read for a member of
  its crew. That check refuses everyone else in the same way, whether or not the mosaic exists. That
  the crew list, the names of layers and sections and the number of versions are kept private is
  only tested.

All but the last two are also checked on every change.

### Checked as it runs, and not proved

Every change is checked to leave a mosaic with a director, and to keep within the limits on crews,
layers and mosaics. Every revision whose stamps are read is checked to have none later than its own
number.

### Only tested

- Whole sessions are compared with a plain model. They have three layers that are hidden and
  restacked, two offline artists, rulings and approvals from an old view, restores, and two sections
  that are laid out, copied, marked, packed and removed. The layers, contests, picture, packing
  lists, shortages, `/work` and `/changes` are read as they go.
- The corrections, totals and shortages in `/changes` are those that follow the approval.
- Layers are added and restacked as asked, the list of contests and an upload's `contested` count
  are right, and the limits on seating, filling, proposals and history hold.
- A layout or a copy gets the right refusal, and `would_lose_marks` names the right row.
- A short join code stops the service, a refused join doesn't show whether its name is taken, and
  the code is in no reply, log or file.
- No reply tells an outsider that a mosaic exists. How long a reply takes isn't compared.
- Each role gets the right status. Requests that race, and retries after a crash or a bad disk, lose
  nothing and repeat nothing.
- A token lasts for 30 days, and a login ends the right one.
- Small uploads and rulings take little of a layer's history, whatever an upload's base is.
  slow/history.stet, which is run by hand, tries that on the largest grid.
- One member's contests, seats, history, versions and appointments don't stay in memory
  (test/stranger.stet and test/crews.stet).
- The built server takes the largest requests (test/largest.stet). With 32 full layers of thin
  stripes on the largest grid, flattening them takes up to a second. That's done for the picture,
  `/changes` and an approval, and for the lists until there's a version. If the layers change during
  an approval, it's done again, and other writes wait for that.
- The picture, the packing lists, the shortages, `/work`, `/changes` and the contests are served
  when they take about as long as the server's limit on processor time (test/cpu_limit.stet).

The limit on `Idempotency-Key`s comes from Stet's library, and no test here tries it.
