# Notes

## Open questions about the spec
- **Which wins, cut cane or a mill stoppage?** Cane that's cut goes first even if its grower missed
  a delivery by choice, and another is owed standing cane from a stoppage, because cut cane spoils.
  Among cut cane, and among standing cane, the stoppage goes first.
- **Can a grower jump the queue by cutting early?** Yes, since the spec gives all cut cane priority.
  Those loads count as progress, so the grower then waits for the others to draw level.
- **How soon is a load that was missed by choice restored?** After everyone's ordinary loads, so
  usually at the end of the season. Any sooner, and a grower could skip the poor weeks and be made
  up in the sweet ones at the neighbors' cost.
- **Where do rain and breakdowns rank?** After a mill stoppage, and before ordinary loads.
- **What is a gain from timing measured against?** The same number of loads at the average sweetness
  of all that the mill crushed. The spec gives no price, so it's in tonnes of sugar.

## Rules that must always hold
1. Neither the mill nor a harvesting group is allotted more truckloads in a day than it can handle.
2. My cut cane never waits while standing cane takes a place that it could have had.
3. What I lost to a mill stoppage is restored before what anyone missed by choice.
4. Among loads of equal priority, the next goes to whoever is least far through their crop.
5. The mill doesn't stand idle while I have cane and my group has room.
6. No load of mine is forgotten or counted twice, and I'm never allotted more than I have left.
7. What some growers gain from timing is exactly what the others lose.
