# Reviews

## 2027-01-09, at f5c3efc (after `--price`)

**No bug found.**

What was tried, with the built command unless it says otherwise:
- 10,000 random seasons against a new load-by-load model, written from README.md and NOTES.md. They
  had rounds, every notice and setback, ties, empty groups, shut days and unsorted diaries. All three
  reports agreed with it, including which values move in the 1,704 whose nearest cents missed zero.
- Prices at and past each limit, and oddly written. A second `--diary` before or after the command,
  dates outside the season, and output to a full disk.
- Files that were empty, cut short, doubled or not UTF-8, with repeated, misspelled or null fields,
  and with figures out of range. Each mistake was refused with the exit code that README.md gives.
- Names with formulas, quotes, control characters and wide letters, in tables and in CSV.
- Size: 5,000 growers, in one group or in 5,000, with 100 rounds and weekly estimates for everyone,
  took under a second. 50,000 growers took 3 s, and a season that ends in 9999 took 1 s. Gains of
  five billion tonnes at 49999.99 were valued exactly.
- The library from another project: values before the first day, a forecast on a copy, a replay in
  two parts, and calls after the last day.
- README.md's priced example, its figures for rain, and its table of rounds, which all match.

### For the owner to decide

None of these breaks a rule in NOTES.md, but each could hurt a user. The figures are for
example/mill.json.

1. **Nothing marks a priced report as a forecast.** With only the first two entries of
   example/diary.json, which end on July 6, `timing --price 450` values the whole season, with no
   warning. Costa's value is -19.35, where the full diary gives 1317.15. An office that uses an old
   copy of the diary, or forgets `--diary`, would settle pay on loads that were never delivered.
2. **A late or corrected diary entry rewrites the days after it.** With no diary, Alvarez is allotted
   13 loads on July 6. Add rain on River for July 5 afterwards, and the report says that Alvarez
   delivered 19 on July 6. The diary can't say that the 13 are what really went, so sugar, gains and
   values then rest on allotments that were never issued.
3. **A `missed` setback that's entered twice counts twice,** if the allotment has room. Give "Evans
   missed 3 by choice" twice for July 5, and Evans delivers 2 of 8, not 5, with no warning.
   Entering the same notice, rain, breakdown or stoppage twice does no harm.
4. **An estimate that's raised and then lowered wins the sweetest weeks.** Raise Bhatt's to 1800 on
   September 5, and lower it to 930 on September 21. Bhatt gains 92.043 tonnes, or 41419.35 at 450.
   Estimates are trusted, so only settling the values undoes that.
5. **A value isn't always the nearest cent, as the ticket asks.** That's the open question in NOTES.md.
   It rests on rule 7, whose words "in sugar and in value" were added with `--price` (9898ab7), and
   aren't the owner's.
6. **The CSV has no byte-order mark.** The CSV library's guide says that Excel then garbles a name such
   as José. There was no spreadsheet here to try it in.

These were seen too, but the owner has already decided them (87b5ff2):
- Cutting early goes ahead. A `cut` notice of 450 loads on September 5 gains Bhatt 95.012 tonnes.
- Cut cane outranks a stoppage, even if it was skipped by choice the day before.
- Shares don't look ahead. Notices that shut River from October 27 leave 287 of its loads in the
  field, though there was room to send them earlier. The command warns of them.
- Room that a setback frees isn't handed out, so days of rain can leave the mill at 10 loads of 40.

## 2027-01-09, at aa70706 (a second look at the same code)

**No bug found.**

This looked where the review above didn't. What was tried, with the built command unless it says
otherwise:
- 3,000 random seasons, with rounds and every kind of notice, compared with themselves and not with
  a model. Each was built a day at a time, as an office would, and no later entry changed an earlier
  day. Nothing else changed the reports that shouldn't: restated or corrected notices, setbacks that
  cost no load, setbacks in another order, growers with no crop, a period split into days, a season
  moved over New Year or a leap day, or rounds for a group of one farm. `--through` gave the same
  report as a season that ended that day.
- Files as other tools write them: a byte-order mark, CR LF, UTF-16, sorted keys, `11.199999999999999`,
  `1800.0`, huge exponents and other forms of date. Also a field from the wrong kind of setback, before
  or after `type`, one diary inside another, and the two files swapped. Each was read rightly or refused.
- A diary through a link, a name that isn't UTF-8, standard input, and a pipe that stalled for a
  minute. Ten wrong ways to name one were each refused. Closed output exits with 3.
- Stoppages of several days, rain on top of one, a month of skipping, and hundreds of smallholders.
- The library from another project. Closing days by hand, with refused calls in between, matched
  `replay`. So did a replay that was resumed after a bad entry.
- Size: 5,000 growers, each with a `cut` and an `estimate` notice on 150 days, took 3 s, or 6 s in 100
  rounds. A day of 100 million loads took 4 s. The slow cases are in 7 below.

### For the owner to decide

The review above has six more, which still stand. The figures are for example/mill.json, with prices
at 450, unless they say otherwise.

1. **Growers with very small crops all come up at once.** A crop of one load is due at the middle of
   the season, and no earlier. Take 300 loads from Alvarez, and give them to a new group of 300 such
   growers, with a capacity of 3. That's room for 408 loads, but the group gets none until September 4,
   and 81 of its growers never deliver. The command warns of them. With 100 growers of 3 loads, 10 are
   left, and with 60 of 5, none. Putting the group in one round also leaves none. Put the 300 in River
   instead, and they all deliver at the peak, and gain 101.450 tonnes from the others.
2. **Skipping the poor weeks by choice can pay.** If Bhatt misses every load in July by choice, those
   207 come back from November 8, when cane is sweeter than in July. Bhatt gains 12.139 tonnes, or
   5462.55, and only settling the values undoes that. It can also strand cane: in example/rounds.json,
   skipping until August 9 leaves 87 of Bhatt's loads in the field.
3. **Rain takes away the rank of a stoppage.** Stop the mill on July 5, and rain River out on July 6.
   On July 7, the 22 loads that the mill owed River show under `field`, and so would wait behind any
   later stoppage. That follows from "the latest cause" in NOTES.md, whose example is only of a load
   that moves up.
4. **The diary can't lengthen the season, correct the sweetness curve or add a grower,** yet README.md
   says to leave the mill's file alone. Raise Costa's estimate to 400 on November 14, and 190 loads are
   left, but a `mill_capacity` notice for November 16 is refused. Adding a period and a later point on
   the curve to the mill's file works, and changes no earlier day. Unless the curve is edited too, pay
   is settled on the forecast: with example/diary.json, moving the peak ten days later takes Costa's
   value from 1317.15 to 2250.90.
5. **Growers with the same deliveries can be a kilogram apart in gain.** In a small test mill, two who
   each sent 10 loads on the same day had gains of -0.078 and -0.077, worth -35.10 and -34.65. That
   keeps the total at zero, but NOTES.md warns only of a difference of a cent.
6. **Some names aren't handled as a user might expect.** NOTES.md says that names ignore case, but
   Turkish "IŞIK" in a diary doesn't find "Işık", and a mill may list both. Nor does "O’Neil" find
   "O'Neil". Such a diary is refused, so nothing goes to the wrong grower. Codes such as `007` and
   `MAR12` go into the CSV as they are, and the CSV library's guide says that a spreadsheet changes
   those. There was no spreadsheet here to try it in.
7. **Rounds are slow in mills far larger than a real one.** With 50,000 growers of 300 loads, in 500
   groups and 100 rounds, `timing` took 20 s, and 75 to 105 s if each group's capacity was at least the
   mill's. Without rounds it took 10 s. With all 50,000 in one group in rounds, five new estimates each
   took 54 s, against 8 s without rounds.
