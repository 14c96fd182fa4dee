# Reviews

## 2027-01-07, at 6973d51
**No bug found.**

### What I tried
- 300,000 tiny jobs, and about 20,000 fronts of up to 60 m with doors, drives and shop windows. A
  checker of my own judged each plan's ties, its beams' pairs and its parts. On 25,000 of the tiny
  ones, a model that tries every layout agreed on the rank, on whether there's a layout, and that
  nothing was blamed needlessly. None panicked.
- Pairs that compete for a spot, with short bays and long reaches. A beam's pair only lost as in
  point 1 below.
- 34,000 jobs against the build from before the last ticket. No plan without a beam changed.
- 3,100 regular fronts of up to 300 m and 50 floors, sizes of 1 mm and of 10 km, and sizes in
  meters.
- Jobs that are cut short, empty, doubled or piped from the program itself, repeated and misspelled
  fields, fractions, bad UTF-8, control characters in names, a total past 64 bits, and a full disk.
- Layouts of my own through the library, with loose, doubled, empty and missing lines.

### For the owner to decide
These follow README.md and NOTES.md, apart from the times in point 6, but could hurt a user. Unless
given, the wall is blank, 10000 long and 5900 high, with no side overhang, bays of 2500, lifts of
2000, a beam of 5000, and ties at most 5000 apart across and 4000 up.

1. **A beam's pair can be tied lower so that an end pair is tied** (the open question in NOTES.md).
   Take a wall of 5390, bays of 2500 and 390, a drive from 500 to 5300, and a window from 200 to
   1100 across and 3600 to 5000 up. Only the spot at 100 ties this end at 4000, and the pair at 0
   gets it. The pair at 390 carries the beam, and is tied at 2000 alone, with 4000 of scaffold above
   that. The ticket says that it wins "even over the first or the last pair".
2. **A beam can stick out past the overhang, with no warning.** A wall of 5000, with a drive from
   500 to 4500 and only a beam of 8000, gets that beam from 0 to 5000, and "Overhang 0 left, 0
   right". The other 3000 mm have to go somewhere. Should a beam count toward the overhang?
3. **Headroom ignores a beam's depth.** examples/drive.json asks for 2000, and gets a beam at 2000.
   Whatever hangs below that deck is in the way, unless the user added it to `headroom`.
4. **A foot can stand in the middle of an entrance.** A drive given as two lanes, from 3000 to 5000
   and from 5000 to 7000, gets a foot at 5000 and no beam. So does a door from 4500 to 5500 that's
   among the openings but not in `keep_clear`. Neither plan warns of it.
5. **A layout of your own is valid with both end pairs loose.** With no stretches, `is_valid_for`
   accepts the whole 10 m by 6 m scaffold on one tie, at 5000 across and 2000 up. It meets the
   spacing, but `plan` would never give it.
6. **"No layout" can take far longer than README.md suggests,** though I saw nothing over a minute.
   - It gives "up to a second" for 60 m and ten floors. One such front, with nine stretches, windows
     up to 30 mm out of line and lifts of 1981, 1524 and 991, took 17 s. That's rare: 8 of 12,000
     fronts of that kind or smaller took over 6 s.
   - It gives "about a second" for 300 m and 50 floors, if the windows line up. This smaller front
     took 38 s: a wall of 100000 by 150700, with windows of 2900 by 1500, 25 to a floor at every
     4000 from 600, and 50 floors at every 3000 from 600. Bays are 2570 and 2070, lifts are 1981,
     1524 and 991, ties are 4000 across and 2000 up, and the rest is default. With 4000 up, it has a
     plan in 0.3 s.

## 2027-01-07, second review, at da91b4b
**One bug found: "no layout" can take minutes.** I found no wrong answer and no panic.

### Bug 1: a front whose windows line up exactly takes seven minutes to get "No layout works"
**Input.** This is the size that README.md quotes, 300 m and 50 floors, with 3,750 equal windows.
```sh
python3 -c 'import json; print(json.dumps({
  "wall": {"length": 300000, "height": 150700},
  "openings": [{"name": "window", "left": x, "bottom": y, "width": 2900, "height": 1400}
               for y in range(900, 150000, 3000) for x in range(600, 297000, 4000)],
  "bays": [{"length": n, "parts": {}} for n in (3070, 2570, 2070)],
  "lifts": [{"height": n} for n in (1981, 1524, 991)],
  "ties": {"across": 4000, "up": 2000}}))' | tmp/main -
```
**The right answer** is "No layout works", with what's in the way, in seconds. README.md says that
such a front "takes about a second if its windows line up exactly", and it's none of the three kinds
that it lists as slow. Seconds would do: `search.best_layout` finds that this job has no layout in
0.2 s, and with 4000 up the command prints a plan in 0.7 s.

**The program** printed nothing for 7 min 17 s on an idle machine. Then it blamed 234 windows, and
exited with 1.

It's point 6 of the last review, which saw nothing over a minute. It isn't this one input:
- The same front cut to 100 m took 92 s.
- With windows 2400 wide at every 3300 from 600, the lowest at 600 up, and ties 3000 across, the
  front of 300 m took 156 s.
- Of 1,200 lined-up fronts of 60 to 150 m and 30 to 50 floors, with lifts that aren't round sizes
  and ties 2000 or 3000 up, 15 took over 20 s. None of those had a layout.
- The order of the job's lists matters. A front of 57 m and 20 floors took 1.2 s, and 41 s once they
  were shuffled.

### What I tried
- 30,000 fronts of up to 22 m, with scattered windows, stretches and beams, against a solver of my
  own. The last review compared ranks only on tiny jobs. It agreed on whether there's a layout, on
  the rank of all 6,327 plans (1,499 with beams), on the evenness of the overhang, on the spacing up
  that's said to be needed, and that nothing was blamed needlessly. No line had a needless tie.
- The overhang or spacing across that an obstacle asks for clears it, and 1 mm less doesn't.
- 1,500 fronts of up to 60 m and 20 floors, mirrored, shuffled and with every opening and stretch
  given twice. The rank never changed, and easing a tie rule never made it worse.
- Times for 2,000 fronts of that kind, with balconies, stair windows, shops, and metric and imperial
  stock. None took over 5 s. Of 4,000 regular fronts of 15 to 40 floors, 12 took over 10 s. The two
  slowest had staggered windows, and took about 105 s.
- Jobs with a byte order mark, in UTF-16, and with exponents, nulls and a part listed twice. Empty,
  wide and right-to-left names in the printed tables. A folder and a missing file as the job.
- Through the library: a plan to JSON and back, and layouts that start above the ground, run
  backward or tie a pair that isn't there.

### For the owner to decide
These follow README.md and NOTES.md, but could hurt a user. The last review's points 1 to 5 are
still open.

1. **A tall scaffold can be held by one line of ties, to keep its overhang even.** Take a blank wall
   of 4000 by 11900, bays of 2500, lifts of 2000, ties 4000 across and up, and the rest default.
   The pairs stand at -500, 2000 and 4500, and only the middle one is tied, so nothing stops 12 m of
   scaffold from twisting about that line. Moved 300 along, it would rank the same and have an end
   pair tied too. Should tying an end pair come before an even overhang?
2. **Standards listed in `pair_parts` are counted twice, with no warning.** Put `"standard 2000": 2`
   in the `pair_parts` of examples/drive.json, and the list has 56 where 28 are needed. A bay that
   lists them is refused, and `pair_parts` is the next place that a user would try. NOTES.md allows
   it, as extra standards.
3. **A hung pair can be tied where its mirror image isn't.** Take case 1 of the ticket on tying a
   beam's pairs: a wall of 10000 by 5900, a drive from 3000 to 7000, and ties 5000 across. With an
   opening from 7000 to 7500 across and 0 to 5000 up, the lines are at 100, 2600, 7600 and 9900.
   With it from 2500 to 3000, they're at 100, 2400, 5000, 7500 and 9900, though 7400 would spare the
   line at 5000. The ticket ties a hung pair "only if the spacing needs it", and NOTES.md says that
   the ties aren't always the fewest. 25 of my 1,499 plans with beams had such a line.
