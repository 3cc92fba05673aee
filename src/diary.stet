// Runs a season from a diary of the days on which something happened.
import json { Json }
import time { Date }
import ./notices { Notice }
import ./season { DayReport, Season }
import ./setbacks { Setback }

pub data Entry { date: Date, notices: List<Notice> = [], setbacks: List<Setback> = [] }

pub Entry is Json

pub data BadEntry { date: Date, reason: Text }

pub BadEntry is Shown {
  fn text(self) -> Text { "{@date}: {@reason}" }
}

// Closes each open day, up to and including `through` if that's given, and reports on them. A day
// with no entry goes as allotted, so beyond the diary's end this is a forecast. Entries may be in
// any order, and several may share a date. If one is bad, the days before it stay closed, and its
// own day is left as it was.
pub fn replay(edit season: Season, entries: [Entry], through: Date? = none) -> List<DayReport> {
  for entry in entries {
    if not season.is_open_on(entry.date) {
      fail BadEntry { date: entry.date, reason: "not an open day of the season" }
    }
  }

  by_date = entries.group_by(entry => entry.date)
  var reports = List<DayReport>()
  while season.today() is some(today) {
    date = today.date
    if through is some(last) and date > last { break }
    report = run_day(edit season, by_date.get(date) else []) catch problem {
      fail BadEntry { date, reason: "{problem}" }
    }

    reports.push(report)
  }

  reports
}

// The first of the reported days that's after the diary's latest entry, if any is.
pub fn forecast_from(entries: [Entry], days: [DayReport]) -> Date? {
  latest = entries.max_by(entry => entry.date) else return days.first()?.day.date
  days.first_where(report => report.day.date > latest.date)?.day.date
}

fn run_day(edit season: Season, entries: [Entry]) -> DayReport {
  // A day that's refused leaves none of its news behind.
  claim if fails { identical(season, old season) }

  notices = entries.flat_map(entry => entry.notices)
  setbacks = entries.flat_map(entry => entry.setbacks)
  if notices.is_empty() { return season.close_day(setbacks) }

  // A notice can't be taken back, so these are tried on a copy.
  var trial = copy season
  for notice in notices { trial.note(notice) }
  report = trial.close_day(setbacks)
  season = trial
  report
}
