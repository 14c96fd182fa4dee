# Reviews

## 2027-01-07, at 6973d51
**No bug found.**

### What I tried
- 300,000 tiny jobs, and about 20,000 fronts of up to 60 m with doors, drives and shop windows. A
  checker of my own judged each plan's ties, its beams' pairs and its parts. On 25,000 of the tiny
  ones, a model that tries every layout agreed on the rank, on whether there's a layout, and that
  nothing was blamed needlessly. None panicked.
- Pairs that compete for a spot, with short bays and long reaches. A beam's pair only lost as in
  point 1 below.
- 34,000 jobs against the build from before the last ticket. No plan without a beam changed.
- 3,100 regular fronts of up to 300 m and 50 floors, sizes of 1 mm and of 10 km, and sizes in
  meters.
- Jobs that are cut short, empty, doubled or piped from the program itself, repeated and misspelled
  fields, fractions, bad UTF-8, control characters in names, a total past 64 bits, and a full disk.
- Layouts of my own through the library, with loose, doubled, empty and missing lines.

### For the owner to decide
These follow README.md and NOTES.md, apart from the times in point 6, but could hurt a user. Unless
given, the wall is blank, 10000 long and 5900 high, with no side overhang, bays of 2500, lifts of
2000, a beam of 5000, and ties at most 5000 apart across and 4000 up.

1. **A beam's pair can be tied lower so that an end pair is tied** (the open question in NOTES.md).
   Take a wall of 5390, bays of 2500 and 390, a drive from 500 to 5300, and a window from 200 to
   1100 across and 3600 to 5000 up. Only the spot at 100 ties this end at 4000, and the pair at 0
   gets it. The pair at 390 carries the beam, and is tied at 2000 alone, with 4000 of scaffold above
   that. The ticket says that it wins "even over the first or the last pair".
2. **A beam can stick out past the overhang, with no warning.** A wall of 5000, with a drive from
   500 to 4500 and only a beam of 8000, gets that beam from 0 to 5000, and "Overhang 0 left, 0
   right". The other 3000 mm have to go somewhere. Should a beam count toward the overhang?
3. **Headroom ignores a beam's depth.** examples/drive.json asks for 2000, and gets a beam at 2000.
   Whatever hangs below that deck is in the way, unless the user added it to `headroom`.
4. **A foot can stand in the middle of an entrance.** A drive given as two lanes, from 3000 to 5000
   and from 5000 to 7000, gets a foot at 5000 and no beam. So does a door from 4500 to 5500 that's
   among the openings but not in `keep_clear`. Neither plan warns of it.
5. **A layout of your own is valid with both end pairs loose.** With no stretches, `is_valid_for`
   accepts the whole 10 m by 6 m scaffold on one tie, at 5000 across and 2000 up. It meets the
   spacing, but `plan` would never give it.
6. **"No layout" can take far longer than README.md suggests,** though I saw nothing over a minute.
   - It gives "up to a second" for 60 m and ten floors. One such front, with nine stretches, windows
     up to 30 mm out of line and lifts of 1981, 1524 and 991, took 17 s. That's rare: 8 of 12,000
     fronts of that kind or smaller took over 6 s.
   - It gives "about a second" for 300 m and 50 floors, if the windows line up. This smaller front
     took 38 s: a wall of 100000 by 150700, with windows of 2900 by 1500, 25 to a floor at every
     4000 from 600, and 50 floors at every 3000 from 600. Bays are 2570 and 2070, lifts are 1981,
     1524 and 991, ties are 4000 across and 2000 up, and the rest is default. With 4000 up, it has a
     plan in 0.3 s.
