# Notes

## Open questions about the spec
- **Who may join, and start a mosaic?** Anyone, and quotas are for one mosaic or one layer. So a
  stranger can use about 10 MB of disk a second, for good, and every club gets 507 once it's full.
  Joining by invitation would stop that. Until then, only let people whom you trust reach it.
- **Does painting a square the color that it already has on my copy count?** No. If Bo paints a red
  band across a red square while Ann makes that square blue, it ends up blue, with no contest.
  Counting it would keep his stroke, but send the director every square that a brush passed over.
- **What happens when a layer's history is full?** It takes rulings, but no more uploads, even from
  an artist who was offline. Small strokes take tens of thousands of uploads to get there, but a
  few hundred that each recolor most of the largest grid can do it. The alternative is to forget
  old revisions, and refuse uploads that are based on them.
- **May a director appoint someone without asking?** Yes. So a stranger can make you the only
  director of their mosaic, which you can't leave until you appoint another.
- **What happens at the edge when a layer is shifted?** It wraps around, as a ring of stands does,
  so that no shift loses a square.
- **Do two shifts made at the same time conflict?** No, they add up. So two artists who each nudge
  a layer right by 2 move it by 4.
- **May artists paint over a contested square?** No. It keeps its color until a director rules, and
  further strokes on it become proposals too.
- **What counts as work that an artist hasn't seen?** Any change that landed on the square, and any
  ruling on it, since they last fetched the layer, even if the color is as they saw it. So if two
  artists happen to give a square one color, anyone who then repaints it without fetching the layer
  makes a proposal. That sends the director more squares, but overwrites nobody.
- **Where do offline strokes land if the layer was shifted meanwhile?** They move with it, so they
  stay on the same part of the drawing. Contests and rulings do too.
- **Is a bag ordered?** No, it's a count of each color. If two seats of a row swap colors, the row's
  cards change order and its bag needs no correction.
- **Can anything be deleted?** The spec doesn't ask for it, so accounts, mosaics, colors and layers
  can't be. A layer can be hidden.

## Rules that must always hold
1. My offline fill affects only the squares that it would have filled on my copy.
2. Nobody's stroke silently overwrites work that they hadn't seen, and no change that an artist
   made to their copy is lost: it's either on the layer or kept for the art director.
3. Every usable seat gets exactly one card. Aisles and unusable seats get none.
4. A packed bag, plus its listed additions, less its listed removals, is what its row needs now.
5. A color is reported short by exactly the cards that the club lacks.
6. Only a mosaic's crew can see it. Only its artists and directors paint, only a director rules on
   a contested square, and a captain only marks and packs their own sections.
7. A director can always settle a contest, and a ruling changes and closes only its own squares.
8. A packed bag outlasts a new layout or a mark.
9. A captain's mark is only lost if someone marks that place again, or a director says `drop_marks`
   or removes the section.

## Other rules
- A fill looks only at its own layer. It spreads across sides, not corners or the grid's edge.
- An upload counts by its result: a square that ends up as it was in the base isn't touched.
- A square is contested if the artist changed it, it has work that they haven't seen, and its color
  isn't the one that they want. Erasing counts as a color. Different layers never conflict. Work
  that was saved before squares had stamps (src/edition.stet) only counts if it changed the color.
- An upload, a ruling or a list of marks with any fault is refused whole.
- A ruling gets 409 if a square isn't contested, or has a proposal that's newer than its `base`.
- Proposals stay after their artist has left, and show in no picture until a director picks them.
- A mosaic always has a director. A director may name a captain's section before it exists.
  Anyone outside the crew gets 404.
- A mosaic's title, size and background are fixed. Sections may overlap, or leave squares unused.
- A seat whose middle is on a border takes the square to the right, or below.
- When a section is laid out again, a row that keeps its name keeps its marks and its bag, and grows
  or shrinks at its right end. A row or a section can't be removed while a bag of it is packed.
- A layout that leaves out a packed row gets `bag_packed`, whatever marks it would lose and whatever
  `drop_marks` says. One that would lose marks and is over a quota too gets `would_lose_marks`.
- Stock includes the cards in bags, so packing never changes a shortage, and isn't refused for one.
- A grid is at most 1,000 wide and 200 high. A section has at most 200 rows of 1,000 places.
- An upload has at most 8 MB and 10,000 strokes, and gets 422 if they fill over 5 million squares.
  A ruling has at most 8 MB, and any other body 64 KB, which is about 1,000 marks.
- These quotas get 409: 200 mosaics started by one member; 2,000 crew, 32 layers, 500 sections,
  20,000 rows and 500,000 places in a mosaic; and for a layer, about 1 GB of revisions, and open
  proposals from 5,000 uploads or for 600,000 squares.
- A read that takes over a quarter of a second may get 429 while many others like it are under way.
