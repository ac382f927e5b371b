// Works out when the daemon has to ask for the next decision.

part of surge

fn Decider.wake_time(self, outlooks: [Outlook], now: Moment) -> Moment {
  claim result <= @timetable.next_start(now)
  claim every run in @runs { result <= @give_up_time(run) }
  claim every outlook in outlooks {
    if outlook.activity is :waiting(until) { result <= until }
  }

  claim every outlook in outlooks {
    outlook.is_published or outlook.is_overdue or result <= outlook.due
  }

  claim every outlook in outlooks {
    if @is_queued_early(outlook, now) {
      result <= rules.last_launch(@timetable, outlook.starting_hour())
    }
  }

  // The daemon is only woken for a reason.
  claim result == @timetable.next_start(now)
    or (any run in @runs { result == @give_up_time(run) })
    or any outlook in outlooks {
      outlook.activity == :waiting(result)
        or (result == outlook.due and not outlook.is_published and not outlook.is_overdue)
        or (result == rules.last_launch(@timetable, outlook.starting_hour())
          and @is_queued_early(outlook, now))
    }

  var wake_at = @timetable.next_start(now)
  for run in @runs { wake_at = min(wake_at, @give_up_time(run)) }
  for outlook in outlooks {
    if outlook.activity is :waiting(until) { wake_at = min(wake_at, until) }
    if not outlook.is_published and not outlook.is_overdue { wake_at = min(wake_at, outlook.due) }

    // It will then be urgent, and may displace a run that it can't now.
    start = outlook.starting_hour()
    if outlook.activity is :queued(_) and @group(start, now, now) is :early {
      wake_at = min(wake_at, @timetable.last_launch(start))
    }
  }

  wake_at
}
