# Scaffold bay configurator

This is a library, with a small command, for scaffolders who are planning a job on a straight
building front. You give it the wall, its windows and doors, the sizes that you stock and how far
apart the wall ties may be. It gives you a layout and a list of parts, or says what's in the way if
no layout works.

**It only checks geometry against your limits, and knows nothing of loads or bracing.**

## The words that it uses
- A **standard** is an upright pole. Standards come in **pairs**, one near the wall and one further
  out.
- A **bay** is the length of scaffold between two pairs. Neighboring bays share the pair between
  them.
- A **lift** is one level of the scaffold, and has a deck at its top.
- A **tie** anchors the scaffold to the wall. A **line** is the ties that hold one pair, one
  straight above another. A **spot** is a place along the wall where a line could go.
- An **opening** is a window or a door, where no tie can go.
- A **stretch** is ground that has to be kept clear, such as a drive. A pair that's over one hangs
  from a **beam**.
- The **overhang** is how far the scaffold passes the wall's ends or its top.

## Planning a scaffold
You describe the job in JSON, with sizes in millimeters. This one is examples/house.json:
```json
{
  "wall": {"length": 9600, "height": 7400},
  "openings": [
    {"name": "front door", "left": 700, "bottom": 0, "width": 1100, "height": 2200},
    {"name": "shop window", "left": 2900, "bottom": 600, "width": 3100, "height": 1800},
    {"name": "bedroom", "left": 1700, "bottom": 3600, "width": 1500, "height": 1400},
    {"name": "study", "left": 4300, "bottom": 3600, "width": 1500, "height": 1400},
    {"name": "stairs", "left": 6900, "bottom": 1500, "width": 1000, "height": 4800}
  ],
  "bays": [
    {"length": 2500, "parts": {"ledger 2500": 2, "guardrail 2500": 2, "board 2500": 4}},
    {"length": 2000, "parts": {"ledger 2000": 2, "guardrail 2000": 2, "board 2000": 4}},
    {"length": 1500, "parts": {"ledger 1500": 2, "guardrail 1500": 2, "board 1500": 4}}
  ],
  "lifts": [
    {"height": 2000, "pair_parts": {"transom": 1}},
    {"height": 1500, "pair_parts": {"transom": 1}}
  ],
  "ties": {"across": 4000, "up": 4000, "parts": {"tie tube": 1, "ring bolt": 1, "coupler": 2}},
  "base_parts": {"base jack": 2, "sole board": 1},
  "overhang": {"side": 600, "top": 1000}
}
```
Build the command, and give it the job:
```
$ stet build
$ tmp/main examples/house.json
4 bays, 4 lifts and 8 ties. Sizes are in mm, from the wall's left end and the ground.

Bays          2500 2500 2500 2500
Standards at  -400 2100 4600 7100 9600
Lifts         2000 1500 2000 2000
Decks at      2000 3500 5500 7500
Overhang      400 left, 0 right, 100 on top

Standards at  Ties at  Heights
        2100     2100  3500 5500
        4600     4600  3500 5500
        7100     6800  3500 5500
        9600     9500  3500 5500

Count  Part
   30  standard 2000
   20  transom
   10  standard 1500
   32  ledger 2500
   32  guardrail 2500
   64  board 2500
   10  base jack
    5  sole board
    8  tie tube
    8  ring bolt
   16  coupler
```
With `-` in place of a file, it reads standard input. Here the same job has a tighter spacing, which
no layout can meet:
```
$ sed 's/"across": 4000, "up": 4000/"across": 3000, "up": 2000/' examples/house.json | tmp/main -
No layout works. However the bays and lifts are arranged, ties can't be at most
3000 mm apart across and 2000 mm up, and stay 100 mm clear of this opening:
  shop window: 2900 to 6000 across, 600 to 2400 up
A tie has to be within 300 mm of its standard.
The scaffold may be at most 600 mm over at each end, and at most 1000 mm over on top.
```
With `--json`, it prints `{"plan": …}` or `{"obstacle": …}` instead. The exit code is 0 for a plan,
1 if no layout works, 2 for a mistake in the job or the command line, and 3 if the output was lost.

## What goes in a job
Sizes are whole millimeters, up to 10 km, and are measured from the wall's left end and from the
ground. Parts are names with counts, as in `{"ledger": 2}`.

| Field | Holds | Default |
|-|-|-|
| `wall` | `length` and `height` | |
| `openings` | for each: `name`, `left`, `bottom`, `width` and `height` | |
| `bays` | for each stock size: `length`, and the `parts` of one bay on one lift | |
| `lifts` | for each stock size: `height`, and `pair_parts` for one pair of standards on one lift | no `pair_parts` |
| `base_parts` | what goes under one pair of standards | none |
| `ties.across`, `ties.up` | the greatest spacing of ties | |
| `ties.reach` | how far to either side of its standard a tie may be | 300 |
| `ties.clearance` | how far a tie stays from openings, and the wall's ends and top (at least 1) | 100 |
| `ties.parts` | what one tie needs | one `wall tie` |
| `overhang.side`, `overhang.top` | how far the scaffold may pass each end, and the top | 1500, 2000 |
| `keep_clear` | for each stretch of ground: `name`, `left` (which may be negative), `width` and `headroom` | none, and a `headroom` of 0 |
| `beams` | for each stock size: `length`, and the `parts` of one bridge | none |

**Don't list standards among a bay's parts or a lift's `pair_parts`.** They're counted for you, as
`standard 2000` and so on, once for each pair, and a job that lists one of those names there is
refused. Under any other name they'd be counted again. Put anything else that neighboring bays share
in `pair_parts` or `base_parts`.

## Which layout you get
[NOTES.md](NOTES.md) lists the rules that always hold, and has the finer points.

### Bays and lifts
The scaffold covers the whole wall. Every mix and order of stock sizes is considered, at every
position along the wall. The best layout has the fewest lifts, then the fewest beams, then the
fewest bays, then the least length, and then the least height. Its overhang is split between the two
ends as evenly as its ties and the stretches allow.

### Ties
Each tie is at the top of a lift, within reach of its pair, and clear of the openings. Lines are at
most `across` apart, and the outer ones are at most that far from the scaffold's ends. In a line,
ties are at most `up` from each other, from the ground and from the scaffold's top.

These pairs get a line, and if there are too few spots, they get them in this order:
1. Each pair that a beam rests on.
2. The first pair that can be tied.
3. The last pair that can be tied.

Other lines are added where the spacing needs them. Each of those holds the pair that's nearest to
it, of those between its neighbors' pairs.

Within its reach and the spacing from its neighbors, each line stands where its top tie is highest.
Of equally high spots it takes the nearest to its pair, and of two that are equally near, it takes
the right-hand one. A pair that carries a beam wins a spot that it competes for, unless that would
leave an end pair untied when both could be tied.

### A single line of ties
**A plan may have only one line of ties, and then the scaffold can twist about it.** To avoid that,
a second line comes before an even overhang. If the same lifts and bays, in the same order, could
stand elsewhere with two lines or more and no beam, they take the most even of those positions,
however low the second line is tied. If there's no such position, the plan keeps its one line. Other
bays and lifts aren't tried for a second line, and nor are other orders of the same ones.

### Entrances
No foot stands inside a stretch in `keep_clear`, though one may stand exactly on its edge. A door is
only kept clear if it's listed there. Stretches may overlap or lie beyond the wall's ends, and the
first lift is at least as high as the `headroom` of every one. A beam's depth isn't allowed for.

A pair that's inside a stretch hangs from a beam at the top of the first lift. That's the shortest
stock beam that spans the pair's two bays, and it rests on the pairs on both sides, which stand on
the ground and are tied. The hung pair is only tied if the spacing needs it. It has no base parts,
and no standards or pair parts on the first lift.

[examples/drive.json](examples/drive.json) has a drive from 3000 to 7000, and its plan begins:
```
$ tmp/main examples/drive.json | head -10
4 bays, 3 lifts and 5 ties. Sizes are in mm, from the wall's left end and the ground.

Bays          2500 2500 2500 2500
Standards at  0 2500 5000 7500 10000
Lifts         2000 2000 2000
Decks at      2000 4000 6000
Overhang      0 left, 0 right, 100 on top

Beam  From  Hung pair    To  Over
5000  2500       5000  7500  drive
```
In JSON, that plan's `beams` is `[{"standard": 2, "length": 5000}]`, where `standard` is the hung
pair's index.

A beam counts toward the overhang. It can be slid along its pairs, so it fits if it's no longer than
the wall plus `overhang.side` at both ends. A longer one may be listed, but carries no pair. The
plan's `Overhang` is measured at the standards, and doesn't say which way a beam sticks out.

**A beam's load isn't checked,** and nor is the extra load on the pairs that it rests on. A beam is
chosen by its length alone.

## How long it takes
A front of 60 m and ten floors, with ten stretches, gets its plan in about a tenth of a second. With
no layout it seldom takes over a second, though the worst of 1,000 took 8 s. A front of 300 m and 50
floors whose windows line up exactly gets its plan within about two seconds. With no layout it
usually takes one or two, and up to ten if dozens of windows have to be blamed.

**The search never gives up, and these can take minutes or more:**
- A large regular front that only just has no layout, so that it takes hundreds of windows to block
  it. One of 300 m, where 830 were blamed over twelve floors, took 34 s.
- A tall front whose windows are scattered. One of 20 m and 30 floors, with 150 windows, took 47 s.
- A very large front whose windows are slightly out of line, if the lifts aren't round sizes. With
  windows up to 30 mm out, the front of 300 m took 53 s and 2.4 GB for lifts of 1981, 1524 and 991,
  and under a second for lifts in steps of 500.
- A large front with both its bays and its lifts given in meters by mistake.
- A scaffold that's held by one line of ties, and has thousands of bays and tens of meters of
  overhang. One with 10,000 bays and 50 m took 5 s.

## Using the library
`scaffold.plan` takes a `Job` and returns a `Plan`, and does no input or output. This program plans
a job from a file in src/:
```stet
import ./job { Job, Opening, StockBay, StockLift, TieRules, Wall }
import ./scaffold

fn main() {
  plan = scaffold.plan(Job {
    wall: Wall { length: 7500, height: 5000 },
    openings: [Opening { name: "door", left: 2000, bottom: 0, width: 1000, height: 2100 }],
    bays: [StockBay { length: 2500, parts: Map.of_pairs([("board", 4)]) }],
    lifts: [StockLift { height: 2000 }],
    ties: TieRules { across: 5000, up: 4000 },
  })
  for name, count in plan.parts { Console.print("{count} x {name}") }
}
```
If there's no layout, `plan` fails with an `obstacles.Obstacle`. It refuses a mistaken job with
`job.OpeningOffWall`, or with `StandardInBay`, `StandardInLift` or `TooManyParts` from `parts`.
`Job.from_json` reads a job, and the module `report` puts a plan or an obstacle in words.

You can also bring a layout of your own. `Layout.is_valid_for` judges it, `beams.beams_for` finds
its beams, and `parts.parts_for` counts its parts. The last two fail with `beams.UnsupportedPair` if
a pair can neither stand nor hang, and `parts_for` fails with `parts.NotInStock` if the layout has a
size that the job doesn't. A layout that lacks the headroom, or whose beam rests on an untied pair,
isn't valid, but its parts are still counted.

## What's proved and what's tested
The rules for a layout are stated for the proofs in src/rules.stet, and the parts that it needs in
src/needs.stet. The claims about a plan are at the top of `scaffold.plan`. The proofs only cover
calls that end in an answer, so it isn't proved that the search ends, or that it never panics.

### Proved
**Valid layouts.** `Layout.is_valid_for` accepts exactly the layouts that keep the rules on stock,
cover, overhang, stretches, and where ties may go and how far apart. In a layout that it accepts:
- Every point of the wall is behind a stock bay and a stock lift.
- No standard or deck passes the overhang, and no beam has to.
- No foot is in a stretch, and no deck is below a stretch's headroom. A pair that's inside a stretch
  hangs from a stock beam that's long enough, which rests on two pairs that stand and are tied.
- Every tie has a standard in reach and a deck at its height, and no pair has two lines.
- Every tie keeps its clearance from each opening, and from the wall's ends and top.
- There's at least one tie, and one in every patch of scaffold `across` wide and `up` high.

**Nothing is missed.** You're told that no layout works only when none keeps the rules, even with
beams. If stretches or openings are blamed, they're among yours, and they'd leave no layout even
without the others. A plan only has one line of ties if its lifts and bays, in the same order,
couldn't have two anywhere along the wall without a beam. That rests on the last check below.

**Beams.** A plan lists one beam for each pair that's inside a stretch, from left to right, and no
others. Each is the shortest in stock that spans its two bays, and can be slid to lie within the
overhang.

**Parts.** A plan's count of each part is the sum of what its bays, its pairs, its beams and its
ties need. There's one more pair than there are bays, and a hung pair has nothing for its base or
its first lift. A bay's parts and a lift's `pair_parts` never add to the count of `standard 2000`
and the like, and no part is listed with 0.

**Refusals.** `plan` refuses a job for its openings exactly when one passes the wall's edge. It only
refuses one for listing standards if a bay or a lift does, and only refuses a total if that doesn't
fit in 64 bits. For a job that doesn't list standards, `parts_for` fails with `NotInStock` for
exactly the layouts with a bay or a lift that isn't in stock. Of the rest, it fails with
`UnsupportedPair` for exactly those with a pair that can neither stand nor hang.

### Checked on every call of `plan`
If one of these checks failed, the program would panic and give no plan. It's proved that no plan
skips them, and that one that passes them keeps these rules:
- The plan passes `is_valid_for`, so all that's proved of valid layouts holds for it.
- No line could be moved by itself to be tied higher, or to come nearer its pair without being tied
  lower.
- The first and the last pair that can be tied both are. If there are too few spots, the pairs that
  carry a beam come first, and then the first pair.
- A plan that has moved for a second line has one.

These take the plan's bays and lifts as given, so an end pair stays loose if it has no spot within
reach. `is_valid_for` doesn't ask for the last three. It accepts a layout of your own whose end
pairs are loose, as long as they carry no beam and the spacing is met.

### Only tested
- A job that has a layout gets a plan, and it's the best. Thousands of tiny jobs are compared with a
  model that tries every layout, and has its own test of what's valid. Over 2,000 more, of a real
  size, are each built around a layout that the plan has to match or beat.
- The finer choices are tried on thousands of small jobs. They are which pair a line holds, which of
  two equally good spots it takes, that a pair under a beam wins a better spot from its neighbor,
  that needless ties are left out, and how evenly the overhang is split.
- The model confirms, on tiny jobs, which obstacle is reported, the overhang or spacing that's said
  to be needed, and that nothing is blamed needlessly. On such jobs an explanation also gives every
  limit that it rests on, so that easing the others never makes a layout possible.
- "No layout" comes within ten seconds on about 30 large fronts, with their lists shuffled.
- Reading the job, naming the standards and printing the answer are tested on examples.
