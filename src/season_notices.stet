// Taking in the morning's news.
part of season

// Takes in news that bears on today's allotments.
pub fn Season.note(edit self, notice: Notice) fails NameError | NoticeError | SeasonIsOver {
  spec before = old self
  claim fails == (before.today() is none or not before.agrees_with(notice))
  claim if fails { identical(self, before) }

  // No notice forgets a load that anyone missed, changes its cause, or invents one.
  claim every at, member in @members { member.account.has_same_debts(before.members[at].account) }

  // A notice does what it says, and no more. None changes what's been delivered.
  claim if succeeds {
    match notice {
      :cut(news) | :estimate(news) => identical(self, Season { ..before, members: @members })
        and @members.size == before.members.size
        and every at, member in @members {
          if before.grower_names.find(news.grower) == at {
            member == Member { ..before.members[at], account: member.account }
              and is_noted(
                before.members[at].account,
                member.account,
                notice,
                @opening_accounts[at],
              )
          } else {
            member == before.members[at]
          }
        }
      :mill_capacity(news) => identical(self, Season { ..before, days: @days })
        and @days == before.days.with_item_at(@days_closed, CrushingDay {
          ..before.days[@days_closed],
          capacity: news.loads,
        })
      :group_capacity(news) => identical(self, Season {
        ..before,
        group_capacities: @group_capacities,
      })
        and before.group_names.find(news.group) is some(at)
        and @group_capacities == before.group_capacities.with_item_at(at, news.loads)
    }
  }

  if @today() is none { fail SeasonIsOver {} }
  match notice {
    :cut(GrowerLoads { grower, loads }) => {
      edit account = @members[@grower_names.position(grower)].account
      if loads > account.left() { fail NoticeError.too_much_cut(grower, account.left()) }
      account.set_cut(loads)
    }
    :estimate(GrowerLoads { grower, loads }) => {
      at = @grower_names.position(grower)
      most = @largest_estimate(at)
      if loads > most { fail NoticeError.estimate_too_high(grower, most) }
      edit account = @members[at].account
      least = account.delivered + account.cut
      if loads < least { fail NoticeError.estimate_too_low(grower, least) }
      account.set_estimate(loads, @opening_accounts[at])
    }
    :mill_capacity(mill) => @days[@days_closed].capacity = mill.loads
    :group_capacity(group) => @group_capacities[@group_names.position(group.group)] = group.loads
  }
}
