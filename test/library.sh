#!/bin/sh
# Adds the library to a new project, and makes each call that README.md lists from there. It runs in
# an empty folder.
set -eu

library=$(cd "$(dirname "$0")/.." && pwd)
stet new caller tool empty
cd caller
stet add "$library" mill/cane_shares
cp "$library/example/mill.json" "$library/example/diary.json" src

cat > src/main.stet << 'END'
import json
import mill/cane_shares {
  Entry, GrowerLoads, Mill, Money, NameError, Price, RepeatedMiss, Rounds, Season, Setback,
  Shortfall, Visit, replay,
}

const mill: [u8] = embed "mill.json"
const diary: [u8] = embed "diary.json"

fn main() {
  var season = Season.new(json.decode_strict<Mill>(mill))
  season.note(:cut(GrowerLoads { grower: "Nobody", loads: 1 })) catch NameError(problem) {
    Console.print("{problem}")
  }

  miss = Setback.missed(Shortfall { grower: "Evans", loads: 3, cause: :choice })
  _ = season.close_day([miss, miss]) catch RepeatedMiss(problem) { Console.print("{problem}") }

  Console.print("{season.allotments().sum(allotment => Int(allotment.loads))} loads")
  _ = season.close_day()
  Console.print("{replay(edit season, [], through: season.days[2].date).size} more days")
  _ = replay(edit season, json.decode_strict<List<Entry>>(diary))
  Console.print("Costa gained {season.outcomes()[2].gain}")
  price = Price.of(Money(450.50)) else panic("that's a price")
  values: List<Money> = season.values(price)
  Console.print("That's worth {values[2]}, and all the values total {values.sum(value => value)}")

  var figures = json.decode_strict<Mill>(mill)
  figures.groups[0].rounds = Rounds(4)
  var in_rounds = Season.new(figures)
  _ = replay(edit in_rounds, [])
  first: Visit = in_rounds.visits()[0]
  Console.print("{first.grower} has {first.loads} loads cut from {first.from}")
}
END

stet run > out
diff out - << 'END'
no grower is named "Nobody"
"Evans" has more than one missed setback for the same cause, so enter one total
40 loads
2 more days
Costa gained 2.927
That's worth 1318.61, and all the values total 0.00
Alvarez has 450 loads cut from 2027-07-01
END
