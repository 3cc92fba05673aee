# Sugar Mill Delivery Shares

Cane growers are paid for sugar, and cane is sweetest in midseason, so they all want to deliver then.
This library, and the small command that drives it, share a mill's daily crushing capacity so that
each grower gets a fair part of the sweetest weeks. They allot each day's truckloads, arrange catching
up after rain or a breakdown, and report what each grower gained or lost from timing.

## A first run

The mill's file describes the season. This one is [example/mill.json](example/mill.json):

```json
{
  "tonnes_per_load": 24,
  "capacity": [
    {"from": "2027-07-01", "to": "2027-08-31", "loads": 40},
    {"from": "2027-09-03", "to": "2027-11-15", "loads": 44}
  ],
  "sweetness": [
    {"date": "2027-07-01", "percent": 11.2},
    {"date": "2027-09-10", "percent": 14.8},
    {"date": "2027-11-15", "percent": 12.1}
  ],
  "groups": [
    {"name": "River", "capacity": 30, "growers": [
      {"name": "Alvarez", "estimate": 1800},
      {"name": "Bhatt", "estimate": 900},
      {"name": "Costa", "estimate": 150}
    ]},
    {"name": "Ridge", "capacity": 28, "growers": [
      {"name": "Dlamini", "estimate": 1500},
      {"name": "Evans", "estimate": 1050}
    ]}
  ]
}
```

Capacities and estimates are in truckloads. The mill is shut between its periods of `capacity`, which
can't overlap. `sweetness` is the percentage of sugar in the cane. That curve runs straight from each
point to the next, and has to cover the whole season. The growers in a group share harvesting
machines, which can send in the group's `capacity` each day.

Build the command with `stet build`, and then ask it for a day's allotments:

```console
$ tmp/main allotments example/mill.json --date 2027-07-05
date        group  grower   allotted  cut  stoppage  field  choice  delivered
2027-07-05  River  Alvarez        14    0         0      0       0         14
2027-07-05  River  Bhatt           6    0         0      0       0          6
2027-07-05  River  Costa           2    0         0      0       0          2
2027-07-05  Ridge  Dlamini        10    0         0      0       0         10
2027-07-05  Ridge  Evans           8    0         0      0       0          8
```

The diary records what didn't go to plan. This one is [example/diary.json](example/diary.json):

```json
[
  {"date": "2027-07-05", "setbacks": [
    {"type": "missed", "grower": "Evans", "loads": 6, "cause": "choice"},
    {"type": "mill_stoppage", "capacity": 20}
  ]},
  {"date": "2027-07-06", "notices": [{"type": "cut", "grower": "Bhatt", "loads": 9}]},
  {"date": "2027-08-09", "setbacks": [{"type": "rain", "group": "River"}]},
  {"date": "2027-08-10", "notices": [{"type": "group_capacity", "group": "River", "loads": 0}]},
  {"date": "2027-09-13", "setbacks": [{"type": "breakdown", "group": "Ridge", "capacity": 5}]},
  {"date": "2027-10-01", "notices": [{"type": "estimate", "grower": "Costa", "loads": 180}]}
]
```

It says that on July 5, Evans chose to miss six loads, and the mill stopped after crushing 20. The next
morning, Bhatt had nine loads lying cut. So July 6 goes like this:

```console
$ tmp/main allotments example/mill.json --diary example/diary.json --date 2027-07-06
date        group  grower   allotted  cut  stoppage  field  choice  delivered
2027-07-06  River  Alvarez        14    0         6      0       0         14
2027-07-06  River  Bhatt           9    9         3      0       0          9
2027-07-06  River  Costa           1    0         1      0       0          1
2027-07-06  Ridge  Dlamini        11    0         4      0       0         11
2027-07-06  Ridge  Evans           5    0         0      0       0          5
```

Of the loads `allotted`, `cut` are already cut, while `stoppage`, `field` (rain or a breakdown) and
`choice` make up for missed ones. The `timing` report shows how fair the season was:

```console
$ tmp/main timing example/mill.json --diary example/diary.json
group  grower   delivered  left  sweetness     sugar    gain
River  Alvarez       1800     0      13.25  5725.114  -0.944
River  Bhatt          900     0      13.25  2862.518  -0.511
River  Costa          180     0      13.32   575.533   2.927
Ridge  Dlamini       1500     0      13.25  4770.115  -1.600
Ridge  Evans         1050     0      13.26  3340.328   0.128
```

`sweetness` is the grower's average percentage of sugar. `sugar` is in tonnes, and `gain` is how much
more that is than the same loads would have held at the mill's average.

## A day's routine

1. In the morning, add what you've learned to the diary as `notices`.
2. Run `allotments` with `--diary` and today's `--date`, and issue those loads.
3. In the evening, add anything that went wrong as `setbacks`.

When the season is over, run `timing` with [a price](#what-a-gain-is-worth) to settle pay.

The command saves nothing, so every run starts again from the first day. A report covers the whole
season, unless `allotments` is given `--date`, or `timing` or [`visits`](#rounds) is given `--through`.
`--csv` prints it as CSV. If the season ends with cane undelivered, the command warns of that. It exits
with 1 for a mistake in a file, 2 for a wrong option, a second `--diary` or a file that can't be read,
and 3 if output was lost.

## How loads are shared

Each day's truckloads are handed out one at a time, until the mill or the grower's group is full. Cane
that's already cut spoils, so it goes before standing cane. Within each of those, the order is:

1. loads lost to a mill stoppage
2. loads lost to rain or a breakdown
3. ordinary loads
4. loads that the grower missed by choice

Among equals, the next load goes to whoever is least far through their crop, and a tie goes to the one
listed first. That keeps growers together, and lets any who fall behind catch up. Progress is measured
at the middle of the load, and counts loads missed by choice as done until they come up again. A group
whose harvester can't be at every farm each day can [harvest in rounds](#rounds).

## The diary

The diary is optional, and has an entry for each day on which something happened. Any other day is
taken to go as allotted, so past the diary's end the reports are a forecast. Once the season is under
way, put changes in the diary, apart from [three that it can't make](#editing-the-mills-file).

| `notices`, known before allotting | Fields | Meaning |
|-|-|-|
| `cut` | `grower`, `loads` | All of the grower's cane that lies cut this morning |
| `estimate` | `grower`, `loads` | A new estimate of the whole crop, with what's delivered |
| `mill_capacity` | `loads` | The mill's capacity, for this day only |
| `group_capacity` | `group`, `loads` | A group's capacity, for this day only |

| `setbacks`, after allotting | Fields | Meaning |
|-|-|-|
| `mill_stoppage` | `capacity` | The mill could crush only this many, or none if it's left out |
| `breakdown` | `group`, `capacity` | The same for a group |
| `rain` | `group`, `capacity` | The same, and for each group if none is named |
| `missed` | `grower`, `loads`, `cause` | One grower's loads, missed by `mill_stoppage`, `rain`, `breakdown` or `choice` |

A day's notices apply in the order given, and a later one replaces an earlier one on the same thing. Of
several setbacks that limit one capacity, the lowest counts.

A smaller estimate drops ordinary loads first, and then those missed by choice, to rain or a breakdown,
and to a stoppage. The owed ones are remembered, and a larger estimate brings them back in the opposite
order before it adds any ordinary load.

**Enter a day's setbacks before the next day's allotments are issued.** A late or corrected entry
rewrites the days after it. The reports then show loads that were never issued as delivered, with no
warning, and sugar, gains and values rest on those. In the example mill with no diary, Alvarez is
allotted 13 loads on July 6. Add rain on River for July 5 afterwards, and the report says that Alvarez
delivered 19.

**A day may have only one `missed` setback for each grower and `cause`,** since the diary can't tell a
repeat from a second miss. Enter one total. A second is refused whatever its `loads`, in the same
entry or another, and however the name is spelled. `rain` and `breakdown` are different causes.
Repeating any other setback changes nothing.

**Trouble that's known by morning belongs in a `group_capacity` notice,** which gives the room to
others. Room that a setback frees isn't handed out that day, and the group is allotted more the next
day to catch up, so several days of it can cost a mill dearly. In the example mill, `rain` setbacks
on River from July 11 to 14 leave it crushing 19, 10, 10 and 10 loads of 40. With notices that set
River's capacity to 0, Ridge sends 28 on each of those days.

## Editing the mill's file

The diary can't lengthen the season, add a grower or correct the sweetness curve. These three edits to
the mill's file do, and change no earlier day's loads:

- **Add a later period of capacity.** The curve has to reach its last day, so that may need a point too.
- **Add a grower with an `estimate` of 0,** and give their crop in an `estimate` notice on the day that
  they join.
- **Correct the curve.** That does change sugar, gains and values, on earlier days too.

Any other edit, such as to an estimate, a capacity or `rounds`, can rewrite days that have gone by.

**Put the measured curve in before settling pay.** Nothing warns that a curve is still a forecast. With
the example diary and a price of 450, Costa's value is 1317.15, but it's 2250.90 if the peak really came
ten days later.

## What a gain is worth

Give `timing` the price of a tonne of sugar, from 0.01 to 50000 with two decimal places at most. That
adds a column, and changes no other.

```console
$ tmp/main timing example/mill.json --diary example/diary.json --price 450.50
cane-shares: the values are a forecast from 2027-10-02
group  grower   delivered  left  sweetness     sugar    gain    value
River  Alvarez       1800     0      13.25  5725.114  -0.944  -425.27
River  Bhatt          900     0      13.25  2862.518  -0.511  -230.20
River  Costa          180     0      13.32   575.533   2.927  1318.61
Ridge  Dlamini       1500     0      13.25  4770.115  -1.600  -720.80
Ridge  Evans         1050     0      13.26  3340.328   0.128    57.66
```

`value` is the gain times the price, to the nearest cent, and half a cent goes to the even figure. To
even out timing, the mill takes each gain from that grower's pay, and adds each loss to theirs.

**The values always add up to zero,** so the mill pays out just what it takes. If the nearest cents
wouldn't, as few as possible are rounded the other way, starting with those closest to half a cent.
Above, Bhatt's -230.2055 is shown as -230.20, since -230.21 would leave the mill a cent short.

**Don't settle pay on a forecast.** If a priced report counts any day after the diary's latest entry,
the command first warns of it on standard error, and still exits with 0. The example diary ends on
October 1, which is why the report above starts with a warning. With no diary, or an empty one, the
forecast is from the season's first day. A report runs to the season's last day, even if the crop was
in sooner, unless `--through` stops it.

To show that a diary is up to date, add an entry that has only a date, such as `{"date": "2027-11-15"}`,
for the latest day of the season that has gone by. Any entry counts, so **one that's made ahead of time
also silences the warning** up to its date, though those days haven't happened yet.

## Rounds

Give a group `"rounds"`, from 1 to 100, and its harvester cuts part of one farm before it moves to
the next. [example/rounds.json](example/rounds.json) is the mill above, with `"rounds": 4` after each
group's `"capacity"`. The `visits` report lists when the harvester is at each farm:

```console
$ tmp/main visits example/rounds.json --through 2027-08-10
group  grower   from        to          round  loads
River  Alvarez  2027-07-01  2027-07-22      1    450
River  Bhatt    2027-07-22  2027-08-01      1    225
River  Costa    2027-08-01  2027-08-03      1     38
River  Costa    2027-08-03  2027-08-05      2     37
River  Bhatt    2027-08-05  2027-08-10      2    116
Ridge  Dlamini  2027-07-01  2027-07-20      1    375
Ridge  Evans    2027-07-20  2027-08-03      1    263
Ridge  Evans    2027-08-03  2027-08-10      2    136
```

Rounds govern only the group's ordinary standing loads, its *round loads*. Cut cane and owed loads
keep their priority, and don't wait for the harvester. A visit is the round loads that one farm was
allotted in one round, whether or not they were delivered, and `from` and `to` are the first and last
days that had any. Above, both harvesters are in the middle of a visit on August 10.

- **Parts.** A grower's loads all count as done, except round loads that aren't yet allotted. Their
  part for round k is finished at estimate × k ÷ rounds, rounded up. So Costa's first is 38 of 150.
- **The route.** Round 1 takes the farms in the order listed, round 2 in reverse, and so on. The
  harvester stays at a farm until its part is finished, and moves to the next unfinished part when
  it has another load to cut, even in the middle of a day.
- **Estimates.** It never turns back, so a larger estimate waits for the farm's next visit. After the
  last round come further ones as needed, in which a part is the whole crop. The group's estimates
  may total a billion loads at most, and a mill or a notice that passes that is refused.
- **Sharing the mill.** The group competes for round loads as one grower, by all its done loads over
  all its estimates. A tie goes to the group listed first.
- **Setbacks.** Loads keep their places in the morning's order, so the harvester's last are lost
  first. They're then owed like any others, and the harvester doesn't go back for them.

**Fewer rounds mean larger gains and losses from timing,** since each farm is cut in fewer of the
season's weeks. How much depends on where the visits fall on the sweetness curve, so try a number
with `timing` first. In this mill two rounds are even worse than one, since they give the whole peak
to the farms at the end of the route:

| Rounds | 1 | 2 | 4 | 20 | None |
|-|-|-|-|-|-|
| The largest gain or loss, in tonnes | 39.747 | 236.736 | 0.405 | 0.155 | 0.015 |

**Without rounds, very small crops all come up at once,** since a crop of one load isn't due until the
others are halfway through theirs. In the example mill, move 300 of Alvarez's loads to a new group of
300 one-load growers, with a capacity of 3. It gets nothing until September 4, and 81 of them never
deliver. `"rounds": 1` spreads such a group over the season: this one then starts on July 1, and all
300 deliver.

## The library

In your own project, run `stet add FOLDER mill/cane_shares` with this folder, and then write
`import mill/cane_shares`. The library uses no files, clock or network. Start from
[example/demo.stet](example/demo.stet). [cane_shares.stet](cane_shares.stet) lists all that it exports.

| Call | What it does |
|-|-|
| `Season.new(mill)` | Checks the mill's figures, and opens the first day |
| `season.note(notice)` | Takes in the morning's news |
| `season.allotments()` | Returns today's truckloads for each grower |
| `season.close_day(setbacks)` | Records what was delivered and what's owed, and opens the next day |
| `season.outcomes()` | Returns each grower's gain or loss so far |
| `season.values(price)` | Returns what each of those is worth, in the same order. `Price.of(amount)` checks a price |
| `season.visits()` | Returns the visits so far, for each `Group` that has `rounds` |
| `replay(edit season, entries)` | Runs the remaining days. Give it a copy of the season for a forecast |

## What's proved, and what's tested

`stet prove` checks the proofs, and `stet test --scripts` runs the tests.

### Proved

These hold for any input, in every call that returns. They don't rule out a panic, since some indexes
and sums are checked at run time, and so is an `Account` or a `Delivery` that a caller builds.

- **Capacity.** A day's allotments never exceed the mill's capacity, a group's, or what a grower has
  left. The mill has room to spare only if every grower is out of cane or in a full group.
- **Order.** Loads go in [the order above](#how-loads-are-shared), except that once a group is full,
  other groups' loads can pass those that it still has waiting. So a stoppage is restored before a
  choice, unless the stoppage's cane is standing and the other is cut. A round load goes by its whole
  group's progress, at its place on the route.
- **Accounts.** A season opens with the growers as the mill listed them, and their whole crops to
  deliver. Every allotted load is then delivered or owed, as the day's report says, and nobody is owed
  more cane than they have. A day with no setbacks delivers all that was allotted.
- **Setbacks.** What's delivered fits the capacity that the setbacks left, which is shared in the order
  of the allotments. A `missed` load is owed under the cause that's given, and no other is put down to
  choice. Any other is lost only to a group that sent all that it could, or else to a mill that crushed
  all that it could. A setback that's entered again, after the day's others, is refused, or changes no
  capacity and nobody's misses.
- **Notices.** A notice changes only what it names, and never what's been delivered. A group's lasts one
  day. Estimates drop and restore loads [as above](#the-diary), and a morning's last one counts. None
  forgets a missed load, changes its cause, or invents one.
- **Refusals.** A notice or a setback is refused exactly when the season is over, a name is unknown, a
  figure doesn't fit the grower's account or allotment, a miss is repeated, or an estimate takes a
  group in rounds past a billion loads. The season is then left as it was, and `replay` keeps none of
  that day's other news. A mill that's past that limit is refused too.
- **Rounds.** A harvester starts at its first farm, follows its route, and stays where its last round
  load was allotted. It passes no unfinished part, and no round load takes a grower past their part.
  Once a visit has started, nobody else in the group gets a round load unless that day's allotments
  finish the part. A group without rounds has no route.
- **Gains.** A load's sugar is its weight times the day's sweetness, to the nearest kilogram. Gains and
  losses add up to exactly zero, and each is within a kilogram of the exact figure for that sugar.
- **Values.** The library's values add up to exactly zero, and each is less than a cent from the gain,
  as it's shown, times the price. Each is the nearest cent, except for one value for each cent that
  those would be over or short.
- **Forecasts.** If the command replays the season past the diary's latest entry, it prints no values
  without first printing something on standard error.

### Only tested

- A valid mill is accepted, and each day's capacity and sweetness follow from its periods and its curve.
- Every diary entry is applied on its own date, and in the order given.
- A repeated setback that's accepted leaves the reports the same.
- The three edits to the mill's file change no earlier day's loads.
- The right spellings count as the same name, and a grower's average sweetness is right.
- The visits report has the right rows, dates and loads, and working out a route always ends.
- The right values are rounded the other way, and the largest gains are valued without overflow.
- The warning of a forecast has the right words and date, and is given at no other time. The values
  count just the days that were replayed.
- The command reads its files and options rightly, including `--price`, and prints the library's
  figures in the right rows and columns. A price changes no other column.

The tests compare disturbed seasons, with and without rounds, with a plain model of every load
([src/model.tests](src/model.tests)). They also run this page's examples, check its figures, and run a
season of 5,000 growers, whose reports each take under a second.
