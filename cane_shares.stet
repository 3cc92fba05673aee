// Shares a sugar mill's daily crushing capacity among its growers. This is all that another project
// can use. Start with `Season`.

pub module

import time { Date }
import ./src/accounts
import ./src/calendar
import ./src/diary
import ./src/money
import ./src/names
import ./src/notices
import ./src/rounds
import ./src/season
import ./src/setbacks
import ./src/sharing
import ./src/timing
import ./src/figures

pub type Season = season.Season

// Quantities.
pub type Loads = accounts.Loads
pub type Tonnes = timing.Tonnes
pub type LoadWeight = timing.LoadWeight
pub type Sweetness = calendar.Sweetness
pub type Percent = calendar.Percent
pub type Money = money.Money
pub type Price = money.Price

// What the mill supplies before the season.
pub type Mill = figures.Mill
pub type Period = calendar.Period
pub type Reading = calendar.Reading
pub type Group = figures.Group
pub type Grower = figures.Grower
pub type Rounds = rounds.Rounds

// What happens during it.
pub type Entry = diary.Entry
pub type Notice = notices.Notice
pub type GrowerLoads = notices.GrowerLoads
pub type GroupLoads = notices.GroupLoads
pub type MillLoads = notices.MillLoads
pub type Setback = setbacks.Setback
pub type Stoppage = setbacks.Stoppage
pub type Rain = setbacks.Rain
pub type Breakdown = setbacks.Breakdown
pub type Shortfall = setbacks.Shortfall
pub type Cause = setbacks.Cause

// Where the season stands.
pub type CrushingDay = calendar.CrushingDay
pub type Capacity = sharing.Capacity
pub type Request = sharing.Request
pub type Schedule = rounds.Schedule
pub type Member = season.Member
pub type Account = accounts.Account
pub type Priority = accounts.Priority
pub type Tally = timing.Tally

// What it reports.
pub type Allotment = season.Allotment
pub type DayReport = season.DayReport
pub type Delivery = season.Delivery
pub type Missed = accounts.Missed
pub type Outcome = season.Outcome
pub type Visit = season.Visit
pub type Round = rounds.Round

// Why a call was refused.
pub type CalendarError = calendar.CalendarError
pub type TooMuchCane = figures.TooMuchCane
pub type NameError = names.NameError
pub type NameKind = names.Kind
pub type NoticeError = notices.NoticeError
pub type MoreThanAllotted = setbacks.MoreThanAllotted
pub type RepeatedMiss = setbacks.RepeatedMiss
pub type SeasonIsOver = season.SeasonIsOver
pub type BadEntry = diary.BadEntry

// Closes each open day as the diary says, up to and including `through` if that's given. A day with
// no entry goes as allotted. If an entry is bad, only the days before it are closed.
pub fn replay(edit running: Season, entries: [Entry], through: Date? = none) -> List<DayReport>
    fails BadEntry {
  diary.replay(edit running, entries, through)
}
