# Notes

## Open questions about the spec
- **What happens at the edge when a layer is shifted?** It wraps around, as a ring of stands does,
  so that no shift loses a square.
- **Do two shifts made at the same time conflict?** No, they add up. So two artists who each nudge
  a layer right by 2 move it by 4.
- **May artists paint over a contested square?** No. It keeps its color until a director rules, and
  further strokes on it become proposals too.
- **Is a bag ordered?** No, it's a count of each color. If two seats of a row swap colors, the row's
  cards change order and its bag needs no correction.

## Rules that must always hold
1. My offline fill affects only the squares that it would have filled on my copy.
2. Nobody's stroke silently overwrites work that they hadn't seen, and nobody's stroke is lost: it's
   either on the layer or kept for the art director.
3. Every usable seat gets exactly one card. Aisles and unusable seats get none.
4. A packed bag, plus its listed additions, less its listed removals, is what its row needs now.
5. A color is reported short by exactly the cards that the club lacks.
6. Only a mosaic's crew can see it. Only its artists and directors paint, only a director rules on
   a contested square, and a captain changes only their own sections.
