# Notes

## Rules that must always hold
1. An offline fill affects only the squares that it would have filled on its artist's copy.
2. Nobody's stroke silently overwrites work that they hadn't seen, and no change that an artist
   made to their copy is lost: it's either on the layer or kept for the art director.
3. A director can always settle a contest, and a ruling changes and closes only its own squares.
4. Every usable seat gets exactly one card. Aisles and unusable seats get none.
5. A packed bag outlasts a new layout, a copy or a mark. The bag, plus its listed additions, less
   its listed removals, is what its row needs now.
6. A color is reported short by exactly the cards that the club lacks.
7. A captain's mark is only lost if someone marks that place again, or a director says `drop_marks`
   or removes the section. That includes a seat mark, which no copy otherwise turns into an aisle or
   an unusable seat, though it also goes when its place does.
8. A copy that's accepted gives the section exactly the source's seating, or exactly its mirror
   image, and changes no other section. A copy that's refused changes nothing.
9. A director approves exactly the picture that she was shown, and a version never changes.
10. Once there's a version, no stroke, ruling or change to the layers alters a packing list, a
    correction or a shortage until a director approves it.
11. If nothing else changes meanwhile, the corrections, totals and shortages that `/changes` showed
    are exactly those that follow the approval.
12. Only a mosaic's crew can see it. Only its artists and directors paint, only a director rules on
    a contested square or approves a picture, and a captain only marks and packs their own sections.
13. While a join code is set, nobody gets an account without it. The code appears in no reply and no
    log.
14. Small uploads take little of a layer's history, whichever revision they start from.
15. One member's appointments can't use up the memory that other clubs need.

## Other rules
- A join's code is checked before its name or password, so a join without the right code always gets
  the same 403. A `code` that isn't text, or a body that can't be read, counts as no code.
- Any member may start a mosaic. Quotas are for one mosaic or one layer, so a member can fill the
  disk, and every club then gets 507.
- A fill looks only at its own layer. It spreads across sides, not corners or the grid's edge.
- An upload counts by its result: a square that ends up as it was in the base isn't touched. So
  painting a square the color that it already has on my copy counts for nothing. If Bo paints a red
  band across a red square while Ann makes that square blue, it ends up blue, with no contest.
- A shifted layer wraps around at the edges, so no shift loses a square.
- Shifts that are made at the same time add up, and never conflict.
- Offline strokes, contests and rulings move with a layer that's shifted meanwhile.
- A square is contested if the artist changed it, it has work that they haven't seen, and its color
  isn't the one that they want. Erasing counts as a color. Different layers never conflict. Work
  that was saved before squares had stamps (src/edition.stet) only counts if it changed the color.
- Work that an artist hasn't seen is any change that landed on the square, and any ruling on it,
  since they last fetched the layer, even if the color is as they saw it. So if two artists give a
  square one color, anyone who then repaints it without fetching the layer makes a proposal.
- A contested square keeps its color until a director rules. Further strokes on it are proposals.
- A layer whose history is full takes rulings, but no more uploads, even from an artist who was
  offline. That takes tens of thousands of small uploads, or a few hundred that each recolor most of
  the largest grid. An upload is small if it changes few squares, so one fill can be a large one.
  Old revisions are never forgotten.
- An upload, a ruling or a list of marks with any fault is refused whole.
- A ruling gets 409 if a square isn't contested, or has a proposal that's newer than its `base`.
- Proposals stay after their artist has left, and show in no picture until a director picks them.
- A mosaic always has a director. A director may name a captain's section before it exists.
  Anyone outside the crew gets 404.
- A director may appoint any member without asking. So another member can make you the only director
  of their mosaic, which you can't leave until you appoint another.
- Accounts, mosaics, colors and layers can't be deleted. A layer can be hidden.
- A mosaic's title, size and background are fixed. Sections may overlap, or leave squares unused.
- A seat whose middle is on a border takes the square to the right, or below.
- When a section is laid out again, a row that keeps its name keeps its marks and its bag, and grows
  or shrinks at its right end. A row or a section can't be removed while a bag of it is packed.
- A layout that leaves out a packed row gets `bag_packed`, whatever marks it would lose and whatever
  `drop_marks` says. One that would lose marks and is over a quota too gets `would_lose_marks`.
- When a section is copied over, a row whose name the source has too keeps its own bag. If the
  source lacks a row that's packed, the copy gets `bag_packed`.
- A copy loses a mark unless each aisle is still an aisle, and each unusable seat still unusable, at
  the same place of a row of the same name. It doesn't matter who marked it, or if it came by an
  earlier copy.
- Marking a place as a seat counts even if it already was one. A seat mark shows as `o`, like any
  usable seat, and stays at its own place number when a copy is mirrored.
- A copy's refusals come in this order: 400 for a body that can't be read or a `from` that couldn't
  be a name, 404 for an outsider, 403, `same_section`, a missing source's 404, `off_grid`,
  `bag_packed`, `would_lose_marks` and `too_many_seats`.
- A number that doesn't fit in 64 bits can't be read, so an area that has one gets `bad_request`.
- A bag is a count of each color, in no order. If two seats of a row swap colors, the row's cards
  change order and its bag needs no correction.
- Stock includes the cards in bags, so packing never changes a shortage, and isn't refused for one.
- A `draft` depends on the picture's lines alone, so it works again if the picture comes back.
- An approval's refusals come in this order: 404 for an outsider, 403, 400 for both fields or
  neither, `picture_changed` or a missing version's 404, and `too_many_versions`. A field that's
  null counts as left out. There's no version 0, so `?since=0` and `?to=0` get 404.
- A restore leaves the layers alone, so `/changes` then shows the way back to the artists' work.
  Its `restore` is the number that was sent, even if that version was a restore too.
- A version keeps its `by` after that director has left. Versions can't be deleted, so once a mosaic
  has one, its lists never follow the draft again, and after its 1,000th its lists' picture is fixed.
- A section's packing list has `version` once, and not in each of its rows.
- A row that isn't packed has no `bag` in `/work` or `/changes`, and adds nothing to `add`.
- A grid is at most 1,000 wide and 200 high. A section has at most 200 rows of 1,000 places.
- An upload has at most 8 MB and 10,000 strokes, and gets 422 if they fill over 5 million squares.
  A ruling has at most 8 MB, and any other body 64 KB, which is about 1,000 marks.
- These quotas get 409: 200 mosaics started by one member; 2,000 crew, 32 layers, 500 sections,
  20,000 rows and 500,000 places in a mosaic; and for a layer, about 1 GB of revisions, and open
  proposals from 5,000 uploads or for 600,000 squares.
- A read that takes over a quarter of a second may get 429 while many others like it are under way.
