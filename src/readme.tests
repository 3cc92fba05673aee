// Checks the figures in README.md's warnings. test/readme.py checks those that the command prints.
import json
import ./accounts { Loads }
import ./diary { Entry, replay }
import ./figures { Mill }
import ./rounds { Rounds }
import ./samples { group, july }
import ./season { Season }

const example_json: [u8] = embed "../example/mill.json"

fn example_mill() -> Mill { json.decode_strict<Mill>(example_json) }

test "a notice gives a wet group's room to others and a setback doesn't" {
  (news, crushed) = each(
    (`"setbacks": [{"type": "rain", "group": "River"}]`, [19, 10, 10, 10]),
    (`"notices": [{"type": "group_capacity", "group": "River", "loads": 0}]`, [28, 28, 28, 28]),
  )

  entries =
    [11, 12, 13, 14].map(day => json.decode_strict<Entry>("\{\"date\": \"{july(day)}\", {news}}"))

  var season = Season.new(example_mill())
  wet_days = replay(edit season, entries, july(14))[10..]
  expect wet_days.map(day => day.deliveries.sum(delivery => Int(delivery.loads()))) == crushed
}

test "a late entry rewrites the days after it" {
  (entries, delivered) = each(
    ("[]", 13),
    (`[{"date": "2027-07-05", "setbacks": [{"type": "rain", "group": "River"}]}]`, 19),
  )

  var season = Season.new(example_mill())
  alvarez = replay(edit season, json.decode_strict<List<Entry>>(entries), july(6))[5].deliveries[0]
  expect (alvarez.allotment.grower, Int(alvarez.loads())) == ("Alvarez", delivered)
}

test "one-load crops come up at once unless they're in rounds" {
  (count, first_day, delivered) = each((none, "2027-09-04", 219), (Rounds.of(1), "2027-07-01", 300))
  var figures = example_mill()
  figures.groups[0].growers[0].estimate -= 300
  figures.groups.push(
    group("Small", 3, List.filled_by(300, at => ("Grower {at}", Loads(1))), count)
  )

  var season = Season.new(figures)
  dates = replay(edit season, []).flat_map(
    report => report.deliveries
      .filter(delivery => delivery.allotment.group == "Small")
      .map(_ => report.day.date)
  )
  expect ("{dates[0]}", dates.size) == (first_day, delivered)
}
