# Notes

## Rules that must always hold
1. An offline fill affects only the squares that it would have filled on its artist's copy.
2. Nobody's stroke silently overwrites work that they hadn't seen, and no change that an artist
   made to their copy is lost: it's either on the layer or kept for the art director.
3. A director can always settle a contest, and a ruling changes and closes only its own squares.
4. Every usable seat gets exactly one card. Aisles and unusable seats get none.
5. A packed bag outlasts a new layout, a copy or a mark. The bag, plus its listed additions, less
   its listed removals, is what its row needs now.
6. A color is reported short by exactly the cards that the club lacks.
7. A captain's mark is only lost if someone marks that place again, or a director says `drop_marks`
   or removes the section. That includes a seat mark, which no copy otherwise turns into an aisle or
   an unusable seat, though it also goes when its place does.
8. A copy that's accepted gives the section exactly the source's seating, or exactly its mirror
   image, and changes no other section. A copy that's refused changes nothing.
9. A director approves exactly the picture that she was shown, and a version never changes.
10. Once there's a version, no stroke, ruling or change to the layers alters a packing list, a
    correction or a shortage until a director approves it.
11. If nothing else changes meanwhile, the corrections, totals and shortages that `/changes` showed
    are exactly those that follow the approval.
12. Only a mosaic's crew can see it. Only its artists and directors paint, only a director rules on
    a contested square or approves a picture, and a captain only marks and packs their own sections.
13. While a join code is set, nobody gets an account without it. The code appears in no reply and no
    log.
14. Small uploads take little of a layer's history, whichever revision they start from.
15. One member's appointments can't use up the memory that other clubs need.

## Other rules
These are the ones that neither SPEC.md nor README.md gives.

### Members and crews
- A join's code is checked before its name or password, so a join without the right code always gets
  the same 403. A `code` that isn't text, or a body that can't be read, counts as no code.
- A director may name a captain's section before it exists.
- A director may appoint any member without asking. So another member can make you the only director
  of their mosaic, which you can't leave until you appoint another.
- Accounts, mosaics, colors, layers and versions can't be deleted, and a mosaic's title is fixed.

### Painting
- A fill looks only at its own layer. It spreads across sides, not corners or the grid's edge.
- A shifted layer wraps around at the edges, so no shift loses a square. Shifts never conflict, and
  offline strokes, contests and rulings move with a layer that's shifted meanwhile.
- A square is contested if the artist changed it, it has work that they haven't seen, and its color
  isn't the one that they want. Erasing counts as a color. Different layers never conflict.
- If two artists give a square one color, anyone who then repaints it without fetching the layer
  makes a proposal.
- Proposals stay after their artist has left, and show in no picture until a director picks them.
- A ruling gets 409 if a square isn't contested, or has a proposal that's newer than its `base`.
- An upload, a ruling or a list of marks with any fault is refused whole.

### Seats and bags
- Sections may overlap, or leave squares unused.
- A seat whose middle is on a border takes the square to the right, or below.
- When a copy would lose an aisle or an unusable seat, it doesn't matter who marked that, or if it
  came by an earlier copy.
- Marking a place as a seat counts even if it already was one. A seat mark shows as `o`, like any
  usable seat, and stays at its own place number when a copy is mirrored.
- A copy's first refusals come in this order: 400 for a body that can't be read or a `from` that
  couldn't be a name, 404 for an outsider, 403, `same_section` and a missing source's 404. After
  those, a layout and a copy both get `off_grid`, `bag_packed`, `would_lose_marks` and
  `too_many_seats`, in that order. `drop_marks` only lifts `would_lose_marks`.
- A number that doesn't fit in 64 bits can't be read, so an area that has one gets `bad_request`.
- A bag is a count of each color, in no order. If two seats of a row swap colors, the row's cards
  change order and its bag needs no correction.
- Packing never changes a shortage, and isn't refused for one.
- A row that isn't packed has no `bag` in `/work` or `/changes`, and adds nothing to `add`.

### Versions
- An approval's refusals come in this order: 404 for an outsider, 403, 400 for both fields or
  neither, `picture_changed` or a missing version's 404, and `too_many_versions`. A field that's
  null counts as left out. There's no version 0, so `?since=0` and `?to=0` get 404.
- After a restore, `/changes` shows the way back to the artists' work. The new version's `restore`
  is the number that was sent, even if that version was a restore too.
- A version keeps its `by` after that director has left.
- Once a mosaic has a version, its lists never follow the draft again, and after its 1,000th their
  picture is fixed.
- A section's packing list has `version` once, and not in each of its rows.
