# Reviews

## 9 January 2027, of a77177e

**No bug was found.**

### What was tried

All of it was on the built page in Chromium, apart from the bulk searches.

- 500 random addresses with brushes, leases, plans and revised allowances, often at their limits.
  The headline, books, tiles, star, lease figures and plan figures all agreed with a separate model.
  The 100 that were reloaded showed the same again.
- 80,000 suggestions, many with several species nearly or wholly used up. Each finished and was
  within £5,000 of the tests' ceiling, and none was missed where a day pays. A hunt through 1.6
  million more found no slow one: the worst tried 744 branches.
- Odd numbers in the fields (commas, points, signs, other scripts, German and French), typing in
  sorted books, damaged addresses, Back and Forward, a held arrow key and a long drag on a slider,
  pressing each suggestion twice, all six allowances used up, and screens from 360 to 1,440 px.

### For the owner to decide

The likeliest to hurt is first.

1. **A cut below what's landed makes leasing look better than it would be.** This is README.md's open
   question, and the ticket asked for any figure from 0. Type 100000 for cod, and lease 8,000 kg. The
   page uses 110,471, and says that the lease unlocks £213,745 of fish and 112 days. At 100,000 the
   cooperative would still be 2,471 kg over. The books have a note and the bar shows 110,471, but
   nothing beside those figures warns of it.
2. **A typed plan can't be got back.** "Suggest a plan", the plan's choice in the bar and "Start
   over" each replace it in one press, and "Suggest a plan and leases" replaces the leases too.
   Neither Back nor Ctrl+Z restores it. Only an address that was copied beforehand does.
3. **The lease field keeps its 0.** On the plain address, click or tap the middle of it and type 500.
   The field reads 5000, and 5,000 kg is leased. The fields for days and allowances replace their
   number instead.
4. **A refused entry drops a figure that the page was already showing.** Type 999999 for cod, select
   it without pressing Enter, and type "lots". Cod goes from 256,000 back to 128,000. README.md says
   so, but the ticket's case 4 says that the figures stay, and doesn't mention Enter.
5. **In sorted books, Tab can skip species.** Sort by Remaining, and from the top row type 140000
   for cod, 200000 for monkfish, 600000 for saithe and 700000 for haddock, with Tab after each. The
   rows move as they're typed, so Tab passes over hake and plaice, and comes back to saithe.
6. **A ready-made lease can lose money with revised allowances,** though only £1 was seen.
   `/?cod_allowance=110471&haddock_allowance=520184` says "Leasing 1 kg of cod for £3 would unlock £2
   of fish". The next ready-made lease gains £560,148.
