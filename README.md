# Stadium Card Mosaic

An HTTP service where supporters paint one layered stadium mosaic together. It merges their strokes,
even those made offline, and keeps contested squares for the art director. It then samples the
picture onto uneven rows of seats, and gives each row's cards in order, the corrections for bags
that are already packed, and the colors that the club is short of.

## Running it

    stet build && tmp/main

It listens on `HOST` and `PORT` (127.0.0.1 and 8080), and keeps its data in `DATA` (data/), where it
sets aside up to 350 MB. If it's called by a domain name, list that in `HOSTS`.

```sh
field() { sed -E "s/.*\"$1\":\"([^\"]*)\".*/\1/"; }
token=$(curl -s 127.0.0.1:8080/join --json '{"name":"dee","password":"a long password"}' | field token)
api() { curl -s -w '\n' -H "Authorization: Bearer $token" -X "$1" "127.0.0.1:8080$2" ${3:+--json "$3"}; }

m=/mosaics/$(api POST /mosaics '{"title":"Derby","width":6,"height":2,"background":"W",
  "palette":{"W":{"name":"white","stock":50},"R":{"name":"red","stock":1}}}' | field id)
api POST $m/layers '{"name":"flag"}'
api PUT $m/sections/north '{"area":{"x":0,"y":0,"width":6,"height":2},
  "rows":[{"name":"B","places":6},{"name":"A","places":4}]}'
api POST $m/sections/north/marks '{"marks":[{"row":"A","first":3,"last":3,"kind":"aisle"}]}'
api PUT $m/sections/north/rows/A/bag '{"packed":{"W":3}}'

api POST $m/layers/flag/strokes '{"base":0,"strokes":[
  {"tool":"paint","color":"R","squares":[{"x":2,"y":0},{"x":1,"y":1}]},
  {"tool":"fill","color":"R","at":{"x":0,"y":0}}]}'
api GET $m/picture                # {"lines":["RRRWWW","RRWWWW"]}
api GET $m/sections/north/rows/A  # R, W and W, so add one R to the bag and remove one W
api GET $m/shortages              # red: 4 needed, 1 in stock, 3 short
```

## The API

Bodies are JSON, and an error is `{"error": code, "message": text}`. `POST /join` and `POST /login`
take a `name` and a `password`, and return the bearer `token` that the other routes need, until
`POST /logout`. A write that's retried within 30 days under the same `Idempotency-Key` header is
done only once. Send one with strokes, or a retried shift moves the layer twice.

A color is one letter or digit, and `.` is no color. Squares count from 0 at the top left. Layers,
sections and rows have names of up to 40 letters, digits, dashes and underscores.

`POST /mosaics` starts a mosaic, as above, with you as its director, and `GET /mosaics` lists yours.
A list that has a `next` goes on at `?from=` that. The other routes are under `/mosaics/ID`. Anyone
in the crew may use those that read, and a director may use them all.

| Route | Who else may write | What it does |
|-|-|-|
| `GET` | | Shows the title, grid and palette |
| `PUT /palette/COLOR` | | Adds or restocks a color: `{name, stock}` |
| `GET /crew` | | Lists the crew |
| `PUT /crew/MEMBER` | | Sets a member's `role` (`director`, `artist` or `captain`), and the `sections` that they captain, which any role may have |
| `DELETE /crew/MEMBER` | That member | Takes them off the crew |
| `GET /layers` | | Lists the layers from the bottom up |
| `POST /layers` | Artists | Adds a clear layer on top: `{name}` |
| `PATCH /layers/NAME` | | Sets its `position` (0 is the bottom) or whether it's `hidden` |
| `GET /layers/NAME` | | Gives its `revision` and `lines`, or an older one's with `?revision=` |
| `POST /layers/NAME/strokes` | Artists | Merges `{base, strokes}` |
| `GET /layers/NAME/contests` | | Lists contested squares, each with its `current` color and `proposals`. It takes `?limit=` |
| `POST /layers/NAME/rulings` | | Gives contested squares any color: `{base, color, squares}`, where `base` is the `revision` of that list |
| `GET /picture` | | Flattens the layers that aren't hidden over the background |
| `GET /sections`, `GET /sections/NAME` | | Lists the sections, or shows one's rows, as in `oo_oxo`: `o` is a seat, `_` an aisle and `x` unusable |
| `PUT`, `DELETE /sections/NAME` | | Lays out `{area, rows}`, or removes it |
| `POST /sections/NAME/marks` | Its captains | Marks places `first` to `last` of rows as `seat`, `aisle` or `unusable` |
| `GET /sections/NAME/packing` | | Gives the section's `needs`, and the following for each row |
| `GET /sections/NAME/rows/ROW` | | Gives its `cards` in order, its `needs`, and its `bag` with what to `add` and `remove` |
| `PUT`, `DELETE /sections/NAME/rows/ROW/bag` | Its captains | Records what's in the bag, `{packed}`, or that it isn't packed. Send it again once it's corrected |
| `GET /shortages` | | Gives each color's `needed`, `stock` and `short`, for the whole stadium |

**Strokes.** An artist fetches a layer, works on their copy for as long as they like, and sends the
strokes with the `revision` that they fetched as `base`. A stroke's `tool` is `paint` or `fill`, as
above, or `shift`, with distances `right` and `down` that may be negative. The reply has the shared
layer's new `revision`, and how many squares were `contested`. To go on without fetching the layer,
send the reply's `own_copy` as the next `base`.

**Seats.** Rows go from top to bottom, and places from left to right, as seen from the pitch. Each
row is stretched over its section's whole area, and a seat takes the color under its middle. Places
count from 1 and include aisles, so a mark never moves the picture.

## What's proved, and what's tested

Proved, for calls that return:
- A fill inks exactly the patch of one color that it starts in. When that copy is merged, nothing
  outside the patch is changed or contested, whatever others have done meanwhile.
- A merge never overwrites a contested square, or one that has changed since the artist's base.
  Each square that the artist changed either lands or is proposed, and it's only proposed if it's
  in dispute.
- A packing list has exactly one card for each usable seat, in order, and none for other places.
  Its needs are the count of those cards.
- A bag plus its additions, less its removals, is its row's needs. No card is removed that isn't
  in the bag, and no color goes both in and out.
- A color's shortage is exactly how far its `needed` is over its stock.
- A mosaic's stored rows are only opened for a member of its crew.

Checked on every change, whichever route makes it: only a director changes the palette or the crew
(though anyone may leave) or settles a proposal, only artists and directors change layers, a captain
edits only their own sections, and a saved revision never changes.

Only tested:
- Finding and restoring an artist's base, replaying a list of strokes, and saving proposals and
  rulings. Long random sessions are compared with a plain model.
- Flattening the layers, which color a seat gets, and adding up `needed` across the sections.
- The routes: which role may use each, requests that race, and retries after a crash or a bad disk.
- The largest requests, on the built server (test/largest.stet). With 32 full layers of thin
  stripes on the largest grid, a packing list takes about a second.
