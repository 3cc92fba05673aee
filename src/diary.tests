import ./calendar { Percent, Period }
import ./figures { Grower }
import ./rounds { Rounds }
import ./samples { Subject, UpTo12, UpTo2, estimate, july, miss, notice_on, small_mill }
import ./setbacks { Breakdown, Cause, Rain, Stoppage }

fn deliveries(diary: Str, through: Date? = none) -> List<List<Int>> {
  var season = Season.new(small_mill())
  reports = replay(edit season, json.decode_strict<List<Entry>>(diary), through)
  reports.map(report => report.deliveries.map(delivery => Int(delivery.loads())))
}

test "with no diary, the whole season goes as allotted" {
  expect deliveries("[]") == List.filled(10, copy [2, 3, 5][..]) + [[], []]
}

test "entries may be in any order, and share a date" {
  diary = """
    [\{"date": "2027-07-02", "setbacks": [\{"type": "mill_stoppage"}]},
     \{"date": "2027-07-01", "setbacks": [\{"type": "breakdown", "group": "North"}]},
     \{"date": "2027-07-01", "notices": [\{"type": "cut", "grower": "Cho", "loads": 8}]}]
    """
  expect deliveries(diary, july(2)) == [[0, 0, 8], [0, 0, 0]]
}

test "a later notice replaces an earlier one, in the same entry or another" {
  first = `{"type": "mill_capacity", "loads": 1}`
  second = `{"type": "mill_capacity", "loads": 4}`
  between = each(", ", `]}, {"date": "2027-07-01", "notices": [`)
  diary = `[{"date": "2027-07-01", "notices": [` + first + between + second + "]}]"
  expect deliveries(diary, july(1)) == [[1, 1, 2]]
}

test "the notices of every entry for a date count, in order" (news: List<List<(Subject, UpTo12)>>) {
  entries = news.map(items => Entry {
    date: july(1),
    notices: items.map(((subject, loads)) => notice_on(subject, loads)),
  })

  var by_hand = Season.new(small_mill())
  for entry in entries {
    for notice in entry.notices { by_hand.note(notice) }
  }

  var season = Season.new(small_mill())
  expect replay(edit season, entries, july(1)) == [by_hand.close_day()]
  expect season == by_hand
}

test "the setbacks of every entry for a date count" {
  diary = """
    [\{"date": "2027-07-01", "setbacks": [\{"type": "breakdown", "group": "North"}]},
     \{"date": "2027-07-01", "setbacks": [\{"type": "mill_stoppage", "capacity": 3}]}]
    """
  expect deliveries(diary, july(1)) == [[0, 0, 3]]
}

type Trouble = stoppage | rain_on_all | rain | breakdown | missed(Cause)

fn setback_of(trouble: Trouble, loads: UpTo2, grower: Str, group: Str) -> Setback {
  match trouble {
    :stoppage => :mill_stoppage(Stoppage { capacity: loads })
    :rain_on_all => :rain(Rain { capacity: loads })
    :rain => :rain(Rain { group, capacity: loads })
    :breakdown => :breakdown(Breakdown { group, capacity: loads })
    :missed(cause) => miss(grower, loads, cause)
  }
}

test "any setback that's entered twice is refused, or changes nothing" (
  trouble: Trouble,
  loads: UpTo2,
  other: (Trouble, UpTo2),
) {
  once: List<Setback> = [
    setback_of(trouble, loads, "Cho", "South"),
    setback_of(other.0, other.1, "Bob", "North"),
  ]
  (grower, group) = each(("Cho", "South"), (" CHO", "south "))
  again = setback_of(trouble, loads, grower, group)
  entries: List<Entry> = if each(false, true) {
    [Entry { date: july(1), setbacks: once + [again] }]
  } else {
    [Entry { date: july(1), setbacks: [again] }, Entry { date: july(1), setbacks: once }]
  }

  var season = Season.new(small_mill()), expected = Season.new(small_mill())
  if trouble is :missed(_) {
    expect replay(edit season, entries) fails BadEntry { date: Date { day: 1, .. }, .. }
  } else {
    expect replay(edit season, entries)
      == replay(edit expected, [Entry { date: july(1), setbacks: once }])
  }

  expect season == expected
}

test "a bad entry is named by its date" {
  expect deliveries(`[{"date": "2027-07-13"}]`) fails BadEntry {
    reason: "not an open day of the season",
    ..,
  }

  expect deliveries(`[{"date": "2027-06-30"}]`) fails BadEntry {
    reason: "not an open day of the season",
    ..,
  }

  expect deliveries(
    `[{"date": "2027-07-03", "setbacks": [{"type": "rain", "group": "East"}]}]`
  ) fails BadEntry { date: Date { day: 3, .. }, reason: "no group is named \"East\"" }
}

test "an entry for a day that's already closed isn't silently dropped" {
  var season = Season.new(small_mill())
  _ = season.close_day()
  expect replay(edit season, [Entry { date: july(1) }]) fails BadEntry { .. }
}

test "a refused entry doesn't shut the mill" {
  diary = """
    [\{"date": "2027-07-02", "notices": [\{"type": "mill_capacity", "loads": 0}],
      "setbacks": [\{"type": "rain", "group": "East"}]}]
    """
  var season = Season.new(small_mill())
  expect replay(edit season, json.decode_strict<List<Entry>>(diary)) fails BadEntry { .. }
  expect season.today()?.date == july(2)
  expect season.allotments().map(allotment => allotment.loads) == [2, 3, 5]
}

test "the edits to the mill's file that README.md allows change no earlier day's loads" (
  days: [((Subject, UpTo12)?, (Trouble, UpTo2)?); 8],
  counts: [Rounds?; 2],
  place: UpTo2,
  peak: Percent,
) {
  var figures = small_mill(days: 8)
  for at, count in counts { figures.groups[at].rounds = count }

  // The diary has each drawn entry that the season accepts.
  var season = Season.new(figures), entries = List<Entry>(), issued = List<DayReport>()
  for number, (news, trouble) in days {
    var entry = Entry { date: july(number + 1) }
    if news is some((subject, loads)) { entry.notices.push(notice_on(subject, loads)) }
    if trouble is some((kind, loads)) {
      entry.setbacks.push(setback_of(kind, loads, "Bob", "North"))
    }

    issued.append(replay(edit season, [entry], entry.date) catch _ {
      issued.push(season.close_day())
      continue
    })

    entries.push(entry)
  }

  figures.capacity.push(Period { from: july(each(9, 11)), to: july(12), loads: 20 })
  figures.groups[0].growers.insert(place, Grower { name: "Dee", estimate: 0 })
  entries.push(Entry { date: july(9), notices: [estimate("Dee", 9)] })
  figures.sweetness[1].percent = peak

  var edited = Season.new(figures)
  expect replay(edit edited, entries)[..8].map(day => day.deliveries)
    == issued.map(day => day.deliveries)
}
