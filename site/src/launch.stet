// How long a language has until its launch, by the reader's calendar.
import locale
import time

var today = locale.local_date(Clock.now())

// A board may be left open on a wall for days.
task follow_calendar {
  loop {
    await sleep(10m)
    @today = locale.local_date(Clock.now())
  }
}

// `is_ready` says that every journey is complete.
pub view LaunchBadge(launch: time.Date?, is_ready: Bool) {
  if is_ready {
    <span class="badge success">"Every journey complete"</span>
  } else if launch is some(day) and @today is some(today) {
    days_left = time.days_between(today, day)
    <span
      class="badge"
      class.danger={days_left < 0}
      class.warning={0 <= days_left <= 14}
      tabindex="0"
      data-tip={locale.date(day)}
    >
      {countdown(days_left)}
    </span>
  }
}

fn countdown(days_left: Int) -> Text {
  days = days_left.abs().with_noun("day", "days")
  if days_left > 0 {
    "Launch in {days}"
  } else if days_left == 0 {
    "Launch is today"
  } else {
    "{days} past launch"
  }
}
