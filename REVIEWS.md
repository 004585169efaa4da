# Reviews

## 9 January 2027, of a77177e

**No bug was found.**

### What was tried

All of it was on the built page in Chromium, apart from the bulk searches.

- 500 random addresses with brushes, leases, plans and revised allowances, often at their limits.
  The headline, books, tiles, star, lease figures and plan figures all agreed with a separate model.
  The 100 that were reloaded showed the same again.
- 80,000 suggestions, many with several species nearly or wholly used up. Each finished and was
  within £5,000 of the tests' ceiling, and none was missed where a day pays. A hunt through 1.6
  million more found no slow one: the worst tried 744 branches.
- Odd numbers in the fields (commas, points, signs, other scripts, German and French), typing in
  sorted books, damaged addresses, Back and Forward, a held arrow key and a long drag on a slider,
  pressing each suggestion twice, all six allowances used up, and screens from 360 to 1,440 px.

### For the owner to decide

The likeliest to hurt is first.

1. **A cut below what's landed makes leasing look better than it would be.** This is README.md's open
   question, and the ticket asked for any figure from 0. Type 100000 for cod, and lease 8,000 kg. The
   page uses 110,471, and says that the lease unlocks £213,745 of fish and 112 days. At 100,000 the
   cooperative would still be 2,471 kg over. The books have a note and the bar shows 110,471, but
   nothing beside those figures warns of it.
2. **A typed plan can't be got back.** "Suggest a plan", the plan's choice in the bar and "Start
   over" each replace it in one press, and "Suggest a plan and leases" replaces the leases too.
   Neither Back nor Ctrl+Z restores it. Only an address that was copied beforehand does.
3. **The lease field keeps its 0.** On the plain address, click or tap the middle of it and type 500.
   The field reads 5000, and 5,000 kg is leased. The fields for days and allowances replace their
   number instead.
4. **A refused entry drops a figure that the page was already showing.** Type 999999 for cod, select
   it without pressing Enter, and type "lots". Cod goes from 256,000 back to 128,000. README.md says
   so, but the ticket's case 4 says that the figures stay, and doesn't mention Enter.
5. **In sorted books, Tab can skip species.** Sort by Remaining, and from the top row type 140000
   for cod, 200000 for monkfish, 600000 for saithe and 700000 for haddock, with Tab after each. The
   rows move as they're typed, so Tab passes over hake and plaice, and comes back to saithe.
6. **A ready-made lease can lose money with revised allowances,** though only £1 was seen.
   `/?cod_allowance=110471&haddock_allowance=520184` says "Leasing 1 kg of cod for £3 would unlock £2
   of fish". The next ready-made lease gains £560,148.

## 9 January 2027, a second review, of dc70117

**One small bug was found, in the books' layout. No figure was worked out wrongly.**

### The bug

**On screens from 769 to about 800 px wide, the books cut off part of each allowance's last digit.**

- **Input:** open the plain address in a window 770 px wide, or at 780 by 360 px, as on a phone that's
  held sideways. Scroll to the books.
- **The right answer:** each allowance shows in full, as it does at 768 px. The books are "to the
  kilogram", and the ticket asks that they're easy to use on a phone.
- **What it did:** in the window, 6 px of each figure is hidden, so saithe's 570,000 looks like
  "570,00(". On the phone it's 2 px. The headings read "Allowa…", "Remai…", "Still to l…" and "Left
  unca…". In the window, a field's figure came into view once it had been given the focus. The
  digits are whole from 810 px, but the field has no right edge until about 880 px.

### What was tried

All of it was on the built page in Chromium, with phones and touch emulated.

- 600 random addresses with brushes, leases and revisions, against a separate model that took its
  trips from the page's own list. All 1,279 ready-made leases agreed. So did what the boats "could
  use", the landings behind every ring, bar and column, and the year chart's ends and days tied up.
- All 521 trips, paged through in each of the 26 orders. None was lost or out of order, and they add
  up to the books. Brushing from the last page left no empty page.
- 122 random walks of about 2,200 steps, by mouse and by touch, with drags, Escape, inserted text and
  undo. Each ended with the same figures and marks as a fresh load of its address, and with no error.
  The leasing panel's chart and the list of trips weren't compared.
- Double clicks, reloading just after typing, leaving and coming back, composed input, and typing in
  sorted books on a phone, also without `moveBefore`, which some browsers lack.
- Every fourth width from 320 to 1,500 px for figures that are cut off, Tab under the bottom bar, dark
  mode, forced colors and printing.

### For the owner to decide

The likeliest to hurt is first. The first review's six still stand.

1. **Scrolling a phone from a slider changes it.** At 390 px, open `/?cod=3000`, put a finger 70% of
   the way along the lease slider, and swipe straight up. The page scrolls, the lease becomes
   17,800 kg, and what's left uncaught goes from £628,539 to £316,171. The sliders for months and
   depths do the same, though a swipe from the month chart changes nothing. The bar shows the new
   choice, but the old one can't be got back.
2. **The bars vanish on paper and in forced colors.** Print without background graphics, or turn on
   high contrast. The depth, month, gear and allowance bars are blank, and so are the keys' colors.
   The figures remain. On A4 the year's chart is also split between two pages.
3. **A tile's star can be cut off.** It's partly hidden on the plain address at 320 px, and at 360 px
   with `/?cod_allowance=110471`. The sentence below still names the tile. A tile's label for screen
   readers has neither its star nor that it has too few trips.
4. **The star can go to a tile that's no better than the others.** With `/?cod_allowance=110471`, the
   boats stop at once, and the page still says that "All gear across all grounds leaves the least
   uncaught".
5. **"Start over" can't free the leasing panel by itself.** On the plain address, choose Hake there.
   README.md says that it stays until "Start over" is pressed, but that's disabled until something
   else is chosen.
