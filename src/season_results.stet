// What the days that have been closed add up to.
part of season

// One grower's season so far. `sweetness` is their average, and `gain` is negative for a loss.
pub data Outcome {
  grower: Text,
  group: Text,
  delivered: Loads,
  left: Loads,
  sweetness: Sweetness?,
  sugar: Tonnes,
  gain: Tonnes,
}

// Each member's gain or loss from timing, over the days that have been closed.
pub fn Season.outcomes(self) -> List<Outcome> {
  claim result.sum(outcome => outcome.gain.units) == 0

  // Each grower is told their own figures, and the gain that timing.stet makes its claims about.
  claim result.map(outcome => outcome.gain) == timing.gains(@members.map(member => member.tally))
  claim every at, member in @members {
    (result[at].grower, result[at].sugar) == (member.name, member.tally.sugar)
      and result[at].group == @groups[member.group].name
      and result[at].delivered == member.tally.loads
      and result[at].delivered + result[at].left == member.account.estimate
  }

  gains = timing.gains(@members.map(member => member.tally))
  List.filled_by(@members.size, at => {
    member = @members[at]
    Outcome {
      grower: member.name,
      group: @groups[member.group].name,
      delivered: member.account.delivered,
      left: member.account.left(),
      sweetness: member.tally.average_sweetness(),
      sugar: member.tally.sugar,
      gain: gains[at],
    }
  })
}

// What each of the gains in `outcomes` is worth, in the same order. It's negative for a loss.
pub fn Season.values(self, price: Price) -> List<Money> {
  claim result.size == @members.size and result.sum(value => value.units) == 0

  // Each grower's value is less than a cent from their own gain times the price. The 1_000 is
  // spelled out, to keep the claim independent of `cent` in money.stet.
  claim every at, outcome in @outcomes() {
    (result[at].units * 1_000 - outcome.gain.units * price.units).abs() < 1_000
  }

  // These are the values that money.stet makes its claims about.
  claim result == money.values(@outcomes().map(outcome => outcome.gain), price)

  money.values(@outcomes().map(outcome => outcome.gain), price)
}

// The round loads that one farm was allotted in one round, whether or not they were delivered.
// `from` and `to` are the first and last days that had any.
pub data Visit { group: Text, grower: Text, from: Date, to: Date, round: Round, loads: Loads }

// The visits over the days that have been closed, by group and then in the order of the route.
pub fn Season.visits(self) -> List<Visit> {
  var visits = List<Visit>()
  for group in 0..@harvesters.size {
    harvester = @harvesters[group] else continue
    for stay in harvester.stays {
      visits.push(Visit {
        group: @groups[group].name,
        grower: @members[harvester.member(stay.stop.farm)].name,
        from: stay.from,
        to: stay.to,
        round: stay.stop.round,
        loads: stay.loads,
      })
    }
  }

  visits
}
