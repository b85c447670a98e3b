# Reviews

## 2027-01-07, at 3c97f5f

One small bug, in an error code. I saw no lost data, wrong list or panic.

### Bugs
1. **Some areas that are off the grid don't get `off_grid`.**
   - Input: in a mosaic of 8 by 2 with a section `west`, a director sends
     `POST /mosaics/ID/sections/east/copy` with
     `{"from":"west","area":{"x":-1,"y":0,"width":4,"height":2}}`.
   - Right answer: 400 `off_grid`, which TICKET.md and README.md give for an area off the grid. The
     same area at `x` 5, one square over the other edge, does get that.
   - What it did: 400 `bad_request`, "area.x: must be 0 to 999". An `x` of 1,000, a `y` of 200, a
     `width` of 1,001 and a `height` of 201 also get `bad_request`, as does a layout at `x` -1. The
     request is still refused, so this only affects a client that goes by the code.

### For the owner to decide
I saw each of these. None counts as a bug, since README.md or NOTES.md allows or warns of it.
1. **Should a copy be able to replace a section's marks?** This is NOTES.md's open question. Copy
   `west`, with row B as `o_oo`, to `east`. Copying again, either with the `mirror` that was
   forgotten or after moving west's aisle, gets 409 `would_lose_marks`, though nobody has marked
   east. The ticket names no such refusal. The director has to clear the marks in every copy, or
   remove it, which she can't while it has a packed bag.
2. **Should a captain's "this is a seat" outlast a copy?** East's row A was copied as `xoo`. Its
   captain marks A1 as a seat, and packs 3 cards. The same copy again gets 204, A1 is unusable again,
   and the list says to take a card out. So a real seat has no card, and nobody is warned.
3. **Should a crew's size in memory be limited?** The notes say that a member can fill the disk, but
   memory can go much sooner. One member appointed 50 accounts to each of 200 mosaics, with 500
   section names apiece. On a server with 512 MB that took 30 seconds, joins included, and another
   club then got 507 for a new layer. A join code only keeps strangers from doing it.
4. **Should guesses at the join code be limited?** Counting up from `north-stand-0000` found
   `north-stand-1887` in under 2 seconds on the loopback address, and made an account.
5. **Should a restore work after the 1,000th version?** It gets 409 `too_many_versions`, so a
   mistake in that version is packed for good.
6. **Is any layer in use from before there were stamps?** On data from the first release, a square
   that was painted and then erased took a stroke from an older base, with no contest.

The owner has already accepted three more, which are still so: a stroke in the color that a square
already has loses to anyone else's, a layer's history fills (here after 673 large fills), and a
member can leave you as the only director of their mosaic.

### What I tried, on the built server
- 200 random sessions of 150 steps, against a model of my own: four offline artists, old rulings,
  pages of contests, restacking, layouts, copies, marks, bags, versions and every list. All agreed.
- Extreme numbers, null, repeated and unknown fields, odd members' names, and a removed artist.
- Eight callers shifting, painting, marking and copying at once, through eight kills. With an
  `Idempotency-Key`, no shift, stroke or mark was lost, and no shift was made twice.
- With 512 MB: 32 layers of noise in 62 colors on the largest grid, 600,000 proposed squares, one
  ruling on 5,000 uploads, 500 copied sections and 1,000 versions. No request that I timed alone
  took over 0.2 s. Large bursts on that grid (24 reads of those contests, or 100 to 200 uploads) hit
  the memory limit, and some got 503 or 500. Uploads that were retried under their keys landed once.
- Data from two older releases (9eac852 and 6f44af8), each data file cut short, the folder through
  a link, and a second server on it. Each time it served the same lists, or refused to start.
- Join codes that are empty, too short, not ASCII or nearly right.

## 2027-01-07, a second review, at 12a69c0

The code is the same as above, so that review's bug and questions are still open. I looked where it
didn't, and found two more bugs.

### Bugs
1. **About 1,400 one-square uploads can fill a layer's history for good.**
   - Input: a mosaic of 1,000 by 200, with 1,999 artists. The director paints a dithered picture on a
     new layer (each square one of five colors at random), and then repaints its top 100 lines in
     the same way. That's revision 2. Each artist then sends one upload with `base` 2, which paints
     one square of their own.
   - Right answer: they all land. NOTES.md says that filling a history takes "tens of thousands of
     small uploads, or a few hundred that each recolor most of the largest grid", which is what the
     owner accepted. README.md says that small uploads take little of it.
   - What it did: 1,389 landed, and the other 610 artists got 409 `history_full`. The data folder
     grew to about 1 GB, or 700 KB for each square. After 356 more one-square uploads from the latest
     revision, those were refused too.
   - To see it with one account, paint (x, y) `W` for even x and `R` for odd x, and then repaint the
     top 120 lines as `B` and `W`. Send one-square uploads, all with `base` 2. The 1,337th is refused.
     If each uses the last one's `own_copy` instead, 3,000 land, and the folder is 42 MB.
2. **A token can stop working before its 30 days, with no logout.** This one is small.
   - Input: join as `eve` and keep the token. Log in as `eve` 20 more times, as a script might at each
     run. Then send `GET /mosaics` with the first token.
   - Right answer: 200. README.md gives a token "for 30 days or until `POST /logout`", and neither it
     nor NOTES.md has a limit on logins.
   - What it did: 401 `bad_key`. After 19 logins it still works. She can log in again, so nothing is
     lost.

### For the owner to decide
I saw both. Neither counts as a bug.
1. **Should an offline fill be safe after the data is restored from a backup?** Revision numbers are
   then given out again. Ann's copy of revision 1 is `..R...`. The data folder is put back to
   revision 0, and a new stroke makes revision 1 `.....R`. Ann's fill of (0, 0) with B from `base` 1
   gets 200 and no contest, and leaves `BBBBBR`, though it filled two squares on her copy. That breaks
   rule 1 with no warning, but README.md doesn't offer backups.
2. **Are 100,000 `Idempotency-Key`s enough for one member?** Keys are kept for 30 days, so that's
   about 3,300 writes a day. After that, an upload with a new key gets 429 `too_many`, even after a
   restart. README.md says to send a key with strokes, and doesn't give this limit.

### What else I tried, on the built server
None of this went wrong.
- With 512 MB: a stadium of 20,000 packed rows with 62 colors in each bag, where no list, layout or
  copy took over 0.4 s. Also 200 callers reading rows at once, 60 reading `/changes`, and approvals
  of 32 layers of noise while a hidden one was being painted.
- Approvals racing with strokes, rulings and reads. Each of 657 versions had the lines that were
  shown, and each list had its version's cards. Two directors leaving or demoting each other at once.
- Odd keys, one key from two members, and a retry after a new login or an upgrade.
- Pages of 300 mosaics, another member's cursor, odd titles and paths, and README.md's example.
- SIGTERM while busy, writes that the disk refuses, and a restart with the memory full.
- A changed byte in each data file, and the folder moved, replaced or removed while in use. It gave
  the right answer or an error, or refused to start.
- Data from the two formats that the first review left out (3562536 and 4fc8a90). Those releases
  then refused to start on the newer data, and left it whole.
