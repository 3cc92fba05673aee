# Notes

## Open questions about the spec
None.

## Rules that must always hold
1. Neither the mill nor a harvesting group is allotted more truckloads in a day than it can handle.
2. My cut cane never waits while standing cane takes a place that it could have had.
3. What I lost to a mill stoppage is restored before what anyone missed by choice, unless their cane
   is cut and mine is standing. With the same exception, the whole order is a stoppage, rain or a
   breakdown, ordinary loads, and then choice.
4. Among loads of equal priority, the next goes to whoever is least far through their crop. For its
   round loads, a group in rounds competes as one grower, and its route says whose they are.
5. None of the mill's capacity goes unallotted while I have cane and my group has room.
6. No load of mine is forgotten or counted twice, and I'm never allotted more than I have left.
7. What some growers gain from timing is exactly what the others lose, in sugar and in value. Gains and
   values add up to zero even if a value then isn't the nearest cent, or two growers with the same
   deliveries are a kilogram apart.
8. No estimate forgets a load that I'm owed, or changes its cause. One that's dropped comes back
   before any ordinary load is added.
9. No estimate makes me owed a load that I never missed, or more loads than I have left.
10. A diary that I name is never silently ignored.
11. Once my visit starts, nobody else in my group gets a round load until my part is finished.
12. No round load takes me past my part for that round.
13. A mill with no rounds is shared by each grower's own progress alone.
14. My value is always less than a cent from my gain times the price.
15. A price changes nobody's loads, sugar or gain.
16. I'm never shown values for days past the diary's end without a warning.
17. Entering the same setback twice never changes a report unnoticed.

## Other rules that a user would notice
- Cut cane outranks standing cane that's owed from a stoppage, even if its grower missed a delivery
  by choice, because cut cane spoils.
- A grower who cuts early goes ahead. Those loads count as progress, so the grower then waits for
  the others to draw level.
- Loads lost to rain or a breakdown rank after a stoppage. Those missed by choice rank after
  everyone's ordinary loads, so they usually come at the end of the season.
- Each skipped turn counts, even for the same cut cane. It sends one of the grower's loads to the
  back of their queue, and the cut cane keeps its place at the front. So skipping the same 8 cut
  loads twice shows as 16 missed by choice.
- A gain is in tonnes of sugar, against the same number of loads at the average sweetness of all
  that the mill crushed.
- A value is the gain, as it's shown, times the price, to the nearest cent, and half a cent goes to the
  even figure. If those don't add up to zero, each cent that's over or short moves one value. Those
  that were rounded furthest in that direction move first, and of equals, the grower listed first. So
  two equal gains can be a cent apart in value.
- A price is from 0.01 to 50000. It's written as digits, and then perhaps a point and one or two more.
  So `450.500`, `450.`, `.5`, `+450` and `4.5e2` are refused.
- Shares look only at today. A group that will be short of capacity later isn't sent ahead, even if
  that leaves cane in the field.
- Room that a setback frees isn't handed out that day, so the mill runs short. Room that a
  `group_capacity` notice frees does go to others.
- The mill is filled from the first day, so spare capacity ends the season early, perhaps before the
  sweetest weeks. If there's too little, the cane that's left shows in the timing report, and the
  command warns of it.
- Cut cane counts against its group's capacity, like any other load.
- Progress is measured at the middle of a load, and a tie goes to the grower who is listed first.
- Loads missed by choice count as progress until they come up again, so skipping earns no turns.
- An owed load that's allotted and missed again is owed once, under the latest cause. So a skipped
  load that's then lost to a stoppage ranks with any other stoppage.
- A load is lost at the first step that fails it: the grower's own `missed`, then the group, then the
  mill. The capacity that a setback leaves is shared by the usual order, among the loads allotted.
- Only allotted loads can be owed, so a stoppage that's announced by a notice leaves no debt.
- A setback doesn't mark cane as cut. Only a `cut` notice does, and deliveries then use it up.
- Nobody delivers more than their allotment. A larger crop needs a new estimate.
- A smaller estimate drops ordinary loads first, then those missed by choice, to rain or a
  breakdown, and to a stoppage. It can't be under what's delivered plus what's cut.
- Owed loads that an estimate drops are remembered all season, each under its cause. Meanwhile they
  aren't allotted, and don't count as progress.
- The loads that a larger estimate adds are first those remembered: a stoppage, rain or a breakdown,
  and then choice. Only the rest are ordinary. One that has come back is no longer remembered, unless
  it's dropped again.
- Loads that are still owed keep their cause, so restating an estimate changes nothing.
- The harvester moves only when a round load is allotted. So if it finished my part with the day's
  last load, and my estimate goes up before its next, my visit goes on.
- A load that's both cut and owed counts once toward a part. Loads that an estimate dropped don't
  count. Cut cane that's skipped by choice counts, and so does the load that it sends to the back.
- A smaller `cut` notice can leave a part unfinished again. Like a larger estimate, that waits for the
  farm's next visit, unless the harvester is still there.
- In a group in rounds, cut cane and owed loads go by the grower's own progress, and make no visit.
- A grower's `missed` loads are the last of their allotment. The group's other round loads keep their
  places in the morning's order, and don't move up.
- The farm at the end of a round is also the first of the next, and each round there is its own visit.
- The limit on a group in rounds applies after each notice. To move loads between growers at the
  limit, give the smaller estimate first.
- Estimates are trusted, since the mill supplies them.
- A day's notices apply in the order given, and a later one replaces an earlier one on the same thing.
- The mill is shut between periods of capacity. Periods can't overlap.
- Sweetness runs straight between the curve's points, to 0.01%, and is the same for every grower.
  The curve has to cover the whole season. A load's sugar is rounded to the nearest kilogram.
  In both, a tie goes to the even figure.
- Names ignore case and spaces at either end. No two growers, and no two groups, may share one.
- With `--date` or `--through`, later diary entries are checked only for their form and their dates.
  So a repeated miss is refused only by a report that reaches its day.
- `--diary` is refused if it's given more than once, even for the same file. Of any other option
  that's repeated, the last counts.
- In CSV, a name that a spreadsheet would run as a formula has a ' put before it.
- To keep the arithmetic exact, a count of loads is at most a billion, and a load 1,000 tonnes.
