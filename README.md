# Scaffold bay configurator

A library, with a small command, that fits stock scaffold sizes to a straight building front, places
wall ties clear of its windows and doors, keeps feet out of its entrances, and lists the parts. If
no arrangement works, it says what's in the way. It checks geometry against your limits, and knows
nothing of loads or bracing.

## The command
```
$ stet build
$ tmp/main examples/house.json
4 bays, 4 lifts and 8 ties. Sizes are in mm, from the wall's left end and the ground.

Bays          2500 2500 2500 2500
Standards at  -400 2100 4600 7100 9600
Lifts         2000 1500 2000 2000
Decks at      2000 3500 5500 7500
Overhang      400 left, 0 right, 100 on top

Standards at  Ties at  Heights
        2100     2100  3500 5500
        4600     4600  3500 5500
        7100     6800  3500 5500
        9600     9500  3500 5500

Count  Part
   30  standard 2000
   20  transom
   10  standard 1500
   ...
```
With `-` it reads standard input. Here the same job has a tighter spacing:
```
$ sed 's/"across": 4000, "up": 4000/"across": 3000, "up": 2000/' examples/house.json | tmp/main -
No layout works. However the bays and lifts are arranged, ties can't be at most
3000 mm apart across and 2000 mm up, and stay 100 mm clear of this opening:
  shop window: 2900 to 6000 across, 600 to 2400 up
A tie has to be within 300 mm of its standard.
The scaffold may be at most 600 mm over at each end, and at most 1000 mm over on top.
```
`--json` prints `{"plan": …}` or `{"obstacle": …}` instead. The exit code is 0 for a plan, 1 if no
layout works, 2 for a mistake in the job or the command line, and 3 if the output was lost.

## The job
A job is JSON, like [examples/house.json](examples/house.json). Sizes are whole millimeters, up to
10 km. Parts are names with counts, as in `{"ledger": 2}`.

| Field | Holds | Default |
|-|-|-|
| `wall` | `length` and `height` | |
| `openings` | for each: `name`, `left`, `bottom`, `width` and `height` | |
| `bays` | for each stock size: `length`, and the `parts` of one bay on one lift | |
| `lifts` | for each stock size: `height`, and `pair_parts` for one pair of standards on one lift | no `pair_parts` |
| `base_parts` | what goes under one pair of standards | none |
| `ties.across`, `ties.up` | the greatest spacing of ties | |
| `ties.reach` | how far to either side of its standard a tie may be | 300 |
| `ties.clearance` | how far a tie stays from openings, and the wall's ends and top (at least 1) | 100 |
| `ties.parts` | what one tie needs | one `wall tie` |
| `overhang.side`, `overhang.top` | how far the scaffold may pass each end, and the top | 1500, 2000 |
| `keep_clear` | for each stretch of ground: `name`, `left` (which may be negative), `width` and `headroom` | none, and a `headroom` of 0 |
| `beams` | for each stock size: `length`, and the `parts` of one bridge | none |

**Don't list standards among a bay's parts or a lift's `pair_parts`.** They're counted for you, as
`standard 2000` and so on, once for each pair, and a job that lists one of those names there is
refused. Under any other name they'd be counted again. Put anything else that neighboring bays share
in `pair_parts` or `base_parts`.

## Entrances
No foot stands inside a stretch in `keep_clear`, though one may stand exactly on its edge. A door is
only kept clear if it's listed there. Stretches may overlap or lie beyond the wall's ends, and the
first lift is at least as high as the `headroom` of every one.

A pair of standards inside a stretch hangs from a beam at the top of the first lift. That's the
shortest stock beam that spans the pair's two bays, and the pairs on both sides stand on the ground.
A hung pair has no base parts, and no standards or pair parts on the first lift.
[examples/drive.json](examples/drive.json) has a drive from 3000 to 7000:
```
$ tmp/main examples/drive.json
4 bays, 3 lifts and 5 ties. Sizes are in mm, from the wall's left end and the ground.

Bays          2500 2500 2500 2500
Standards at  0 2500 5000 7500 10000
Lifts         2000 2000 2000
Decks at      2000 4000 6000
Overhang      0 left, 0 right, 100 on top

Beam  From  Hung pair    To  Over
5000  2500       5000  7500  drive
...
```
In JSON, the plan's `beams` is `[{"standard": 2, "length": 5000}]`, where `standard` is the hung
pair's index.

**Both pairs that a beam rests on are tied.** Each has its own line, which is placed and counted
like any other. A pair has one line at most, even if it's an end pair or carries two beams. These
lines count toward the spacing, so the hung pair is only tied if they're more than `across` apart.
If a pair under a beam can't be tied, other bays and lifts are tried, and there may be no layout.

**A beam counts toward the overhang.** It can be slid along its pairs, so it fits if it's no longer
than the wall plus `overhang.side` at both ends. A longer one may be listed, but carries no pair.
The plan's `Overhang` is measured at the standards, and doesn't say which way a beam sticks out.

**A beam's load isn't checked,** and nor is the extra load on the pairs that it rests on. A beam is
chosen by its length alone.

## Which layout you get
The scaffold covers the whole wall. Ties stand in plumb lines, each beside one pair of standards,
with each tie at the top of a lift. Lines are at most `across` apart, and the outer ones at most
that far from the scaffold's ends. In a line, ties are at most `up` from each other, the ground and
the scaffold's top.

The first and the last pair of standards that can be tied both are. If the whole scaffold has just
one spot for a line, the first pair that reaches it has it. Each line between the outer two holds
the pair nearest to it, of those between its neighbors' pairs.

A pair that carries a beam keeps its line, even if another pair is nearer. It wins a spot that it
competes for with a pair that carries none, even the first or the last. An end pair is only left
untied for that if there are too few spots for both.

Within its reach and the spacing from its neighbors, each line stands where its top tie is highest.
Of equally high spots it takes the nearest to its standard, and of two equally near, the right-hand
one.

Every mix and order of stock sizes is considered, at every position along the wall. The best has the
fewest lifts, then the fewest beams, then the fewest bays, then the least length, then the least
height.

The overhang is split between the ends as evenly as it can be, but a second line of ties comes
first. If a plan would have one line, and the same lifts and bays, in the same order, could stand
elsewhere with two or more and no beam, they take the most even of those positions. **If there's
none, the plan keeps its one line, and the scaffold can twist about it.** Other bays and lifts
aren't tried for a second line, and nor are other orders of the same ones.

A front of 300 m and 50 floors whose windows line up exactly gets its plan within about two seconds.
With no layout it usually takes one or two, and up to ten if dozens of windows have to be blamed.
One of 60 m and ten floors, with ten stretches, takes about a tenth of a second. With no layout it
seldom takes over a second, though the worst of 1,000 took 8 s. The search never gives up, and these
can take minutes or more:
- A large regular front that only just has no layout, so that it takes hundreds of windows to block
  it. One of 300 m, where 830 were blamed over twelve floors, took 34 s.
- A tall front whose windows are scattered. One of 20 m and 30 floors, with 150 windows, took 47 s.
- A very large front whose windows are slightly out of line, if the lifts aren't round sizes. With
  windows up to 30 mm out, the front of 300 m took 53 s and 2.4 GB for lifts of 1981, 1524 and 991,
  and under a second for lifts in steps of 500.
- A large front with both its bays and its lifts given in meters by mistake.
- A scaffold that's held by one line of ties, and has thousands of bays and tens of meters of
  overhang. One with 10,000 bays and 50 m took 5 s.

## The library
`scaffold.plan` takes a `Job`, and returns a `Plan` or fails with an `Obstacle`. It refuses a job
with `OpeningOffWall`, `StandardInBay`, `StandardInLift` or `TooManyParts`, and does no input or
output. From a file in src/:
```stet
import ./job { Job, Opening, StockBay, StockLift, TieRules, Wall }
import ./scaffold

fn main() {
  plan = scaffold.plan(Job {
    wall: Wall { length: 7500, height: 5000 },
    openings: [Opening { name: "door", left: 2000, bottom: 0, width: 1000, height: 2100 }],
    bays: [StockBay { length: 2500, parts: Map.of_pairs([("board", 4)]) }],
    lifts: [StockLift { height: 2000 }],
    ties: TieRules { across: 5000, up: 4000 },
  })
  for name, count in plan.parts { Console.print("{count} x {name}") }
}
```
`Job.from_json` reads a job, and `report` puts a plan or an obstacle in words. For a layout of your
own, `Layout.is_valid_for` judges it, `beams.beams_for` finds its beams, and `parts.parts_for`
counts its parts, or fails with `NotInStock` if it has a size that the job doesn't. Those two fail
with `UnsupportedPair` if a pair can neither stand nor hang. A layout whose beam rests on an untied
pair isn't valid, but its parts are still counted.

## What's proved and what's tested
The rules for a layout are stated for the proofs in src/rules.stet, and the claims about a plan are
at the top of `scaffold.plan`.

**Proved**
- You're told that no layout works only when none keeps the rules, even with beams. If stretches or
  openings are blamed, they're among yours, and they'd leave no layout even without the others.
- A plan only has one line of ties if its lifts and bays, in the same order, couldn't have two
  anywhere along the wall without a beam. That a plan which moves gets its second line is checked
  on every call.
- A plan's count of each part is the sum of what its bays, its pairs of standards, its beams and its
  ties need, with one more pair of standards than there are bays, and nothing for a hung pair's base
  or first lift. No part is listed with 0, and a total is refused only if it doesn't fit in 64 bits.
- A plan lists one beam for each pair that's inside a stretch, from left to right, and no others.
  Each is the shortest in stock that spans its two bays, and can be slid to lie within the overhang.
- A bay's parts and a lift's `pair_parts` never add to the count of `standard 2000` and the like,
  and a job is refused for that only if a bay or a lift lists one.
- `parts_for` never counts a layout with a bay or a lift that isn't in stock, and fails with
  `NotInStock` for no other. Of the rest, it fails with `UnsupportedPair` for exactly those with a
  pair that can neither stand nor hang.
- `plan` refuses a job for its openings exactly when one passes the wall's edge.
- `Layout.is_valid_for` accepts exactly the layouts that keep the rules on stock, cover, overhang,
  stretches, and where ties may go and how far apart. In a layout that it accepts:
  - Every point of the wall is behind a stock bay and a stock lift.
  - No standard or deck passes the overhang, and no beam has to.
  - No foot is in a stretch. A pair that's inside one hangs from a stock beam that's long enough,
    and the two pairs that the beam rests on stand on the ground and are tied.
  - No deck is below any stretch's headroom. A beam's depth isn't allowed for.
  - Every tie has a standard in reach and a deck at its height, and no pair has two lines.
  - Every tie keeps its clearance from each opening, and from the wall's ends and top.
  - There's at least one tie, and one in every patch of scaffold `across` wide and `up` high.

**Checked on every call of `plan`**
- The plan passes `is_valid_for`, so all of that holds for it.
- No line of ties could be tied higher by moving it alone.
- No line could come nearer its standards by moving it alone, unless its top tie were lower.
- The first and the last pair of standards that can be tied both are. If there are too few spots,
  the pairs that carry a beam come first, and then the first pair.

The last three take the plan's bays and lifts as given, so an end pair stays loose if it has no spot
for a line within reach. `is_valid_for` doesn't check those three: it accepts a layout of your own
whose end pairs are loose, as long as they carry no beam and the spacing is met.

It's proved that no plan skips these checks, and that one that passes them keeps those rules. If a
check failed, the program would panic and give no plan. All of the proofs cover only calls that end
in an answer, so it isn't proved that the search ends, or that it never panics.

**Only tested**
- That a job with a layout gets a plan, and that it's the best. Thousands of tiny jobs are compared
  with a model that tries every layout, and has its own test of what's valid. Over 2,000 more, of
  a real size, are each built around a layout that the plan has to match or beat.
- Which obstacle is reported, the overhang or spacing that it says is needed, and that none of the
  blamed stretches or openings could be left out. The model confirms these on tiny jobs.
- That an explanation gives every limit that it rests on. On tiny jobs, easing the others never
  makes a layout possible.
- That a line between the outer two holds the nearest pair, that a line takes the right-hand of two
  equally good spots, that a pair that carries a beam wins a better spot from its neighbor, that
  needless ties are left out, and that the overhang is split evenly, or as evenly as a second line
  allows. These are tried on thousands of small jobs. A line that becomes spare once its neighbors
  have moved stays, unless its pair hangs.
- That "no layout" comes within ten seconds on about 30 large fronts, with their lists shuffled.
- Reading the job, the names given to standards, and printing the answer.
