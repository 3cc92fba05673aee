# Notes

## Open questions about the spec
None.

## Rules that must always hold
1. Neither the mill nor a harvesting group is allotted more truckloads in a day than it can handle.
2. My cut cane never waits while standing cane takes a place that it could have had. Within each of
   those, the order is a mill stoppage, rain or a breakdown, ordinary loads, and then choice.
3. Among loads of equal priority, the next goes to whoever is least far through their crop. For its
   round loads, a group in rounds competes as one grower, and its route says whose they are.
4. None of the mill's capacity goes unallotted while I have cane and my group has room.
5. No load of mine is forgotten or counted twice, and I'm never allotted or owed more than I have left.
   No estimate invents an owed load or changes its cause, and one that's dropped comes back before any
   ordinary load is added.
6. Once my visit starts, nobody else in my group gets a round load until my part is finished, and no
   round load takes me past that part.
7. What some growers gain from timing is exactly what the others lose, in sugar and in value. That
   holds even if two growers with the same deliveries are then a kilogram apart, or a value isn't the
   nearest cent. But my value is always less than a cent from my gain times the price.
8. A diary that I name is never silently ignored.
9. I'm never shown values for days past the diary's end without a warning.
10. Entering the same setback twice never changes a report unnoticed.

## Other rules that a user would notice
These are the ones that neither SPEC.md nor README.md gives.

Sharing:
- Shares look only at today. A group that will be short of capacity later isn't sent ahead, even if
  that leaves cane in the field.
- The mill is filled from the first day, so spare capacity ends the season early, perhaps before the
  sweetest weeks.
- A grower who cuts early goes ahead. Those loads count as progress, so the grower then waits for
  the others to draw level.
- Nobody delivers more than their allotment. A larger crop needs a new estimate.

Setbacks:
- A load is lost at the first step that fails it: the grower's own `missed`, then the group, then the
  mill. A grower's `missed` loads are the last of their allotment.
- Only allotted loads can be owed, so a stoppage that's announced by a notice leaves no debt.
- An owed load that's allotted and missed again is owed once, under the latest cause. So a skipped
  load that's then lost to a stoppage ranks with any other stoppage.
- Each skipped turn counts, even for the same cut cane. It sends one of the grower's loads to the
  back of their queue, and the cut cane keeps its place at the front. So skipping the same 8 cut
  loads twice shows as 16 missed by choice.
- A setback doesn't mark cane as cut. Only a `cut` notice does, and deliveries then use it up.

Estimates:
- Estimates are trusted, since the mill supplies them. One can't be under what's delivered plus what's
  cut.
- Owed loads that an estimate drops are remembered all season, until they come back. Meanwhile they
  aren't allotted, and count neither as progress nor toward a part.
- The limit on a group in rounds applies after each notice. To move loads between growers at the
  limit, give the smaller estimate first.

Rounds:
- A larger estimate, or a smaller `cut` notice, can leave a part unfinished again. If the harvester
  hasn't yet been allotted a load at another stop, that visit goes on. Otherwise it waits for the next.
- A load that's both cut and owed counts once toward a part. Cut cane that's skipped by choice counts,
  and so does the load that it sends to the back.

Figures:
- A day's sweetness is the same for every grower, and is rounded to 0.01%. In that and in a load's
  sugar, a tie goes to the even figure.
- Of values that are equally close to half a cent, the one listed first is rounded the other way. So
  two equal gains can be a cent apart in value.
- To keep the arithmetic exact, a count of loads is at most a billion, and a load 1,000 tonnes.

Files and options:
- Names ignore case and spaces at either end. No two growers, and no two groups, may share one.
- With `--date` or `--through`, later diary entries are checked only for their form and their dates.
  So a repeated miss is refused only by a report that reaches its day.
- A second `--diary` is refused even if it names the same file. Of any other option that's repeated,
  the last counts.
- A price is written as digits, and then perhaps a point and one or two more. So `450.500`, `450.`,
  `.5`, `+450` and `4.5e2` are refused.
- In CSV, a name that a spreadsheet would run as a formula has a ' put before it.
