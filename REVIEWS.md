# Reviews

## 2027-01-09, at f5c3efc (after `--price`)

**No bug found.**

What was tried, with the built command unless it says otherwise:
- 10,000 random seasons against a new load-by-load model, written from README.md and NOTES.md. They
  had rounds, every notice and setback, ties, empty groups, shut days and unsorted diaries. All three
  reports agreed with it, including which values move in the 1,704 whose nearest cents missed zero.
- Prices at and past each limit, and oddly written. A second `--diary` before or after the command,
  dates outside the season, and output to a full disk.
- Files that were empty, cut short, doubled or not UTF-8, with repeated, misspelled or null fields,
  and with figures out of range. Each mistake was refused with the exit code that README.md gives.
- Names with formulas, quotes, control characters and wide letters, in tables and in CSV.
- Size: 5,000 growers, in one group or in 5,000, with 100 rounds and weekly estimates for everyone,
  took under a second. 50,000 growers took 3 s, and a season that ends in 9999 took 1 s. Gains of
  five billion tonnes at 49999.99 were valued exactly.
- The library from another project: values before the first day, a forecast on a copy, a replay in
  two parts, and calls after the last day.
- README.md's priced example, its figures for rain, and its table of rounds, which all match.

### For the owner to decide

None of these breaks a rule in NOTES.md, but each could hurt a user. The figures are for
example/mill.json.

1. **Nothing marks a priced report as a forecast.** With only the first two entries of
   example/diary.json, which end on July 6, `timing --price 450` values the whole season, with no
   warning. Costa's value is -19.35, where the full diary gives 1317.15. An office that uses an old
   copy of the diary, or forgets `--diary`, would settle pay on loads that were never delivered.
2. **A late or corrected diary entry rewrites the days after it.** With no diary, Alvarez is allotted
   13 loads on July 6. Add rain on River for July 5 afterwards, and the report says that Alvarez
   delivered 19 on July 6. The diary can't say that the 13 are what really went, so sugar, gains and
   values then rest on allotments that were never issued.
3. **A `missed` setback that's entered twice counts twice,** if the allotment has room. Give "Evans
   missed 3 by choice" twice for July 5, and Evans delivers 2 of 8, not 5, with no warning.
   Entering the same notice, rain, breakdown or stoppage twice does no harm.
4. **An estimate that's raised and then lowered wins the sweetest weeks.** Raise Bhatt's to 1800 on
   September 5, and lower it to 930 on September 21. Bhatt gains 92.043 tonnes, or 41419.35 at 450.
   Estimates are trusted, so only settling the values undoes that.
5. **A value isn't always the nearest cent, as the ticket asks.** That's the open question in NOTES.md.
   It rests on rule 7, whose words "in sugar and in value" were added with `--price` (9898ab7), and
   aren't the owner's.
6. **The CSV has no byte-order mark.** The CSV library's guide says that Excel then garbles a name such
   as José. There was no spreadsheet here to try it in.

These were seen too, but the owner has already decided them (87b5ff2):
- Cutting early goes ahead. A `cut` notice of 450 loads on September 5 gains Bhatt 95.012 tonnes.
- Cut cane outranks a stoppage, even if it was skipped by choice the day before.
- Shares don't look ahead. Notices that shut River from October 27 leave 287 of its loads in the
  field, though there was room to send them earlier. The command warns of them.
- Room that a setback frees isn't handed out, so days of rain can leave the mill at 10 loads of 40.
