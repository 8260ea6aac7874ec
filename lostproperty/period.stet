// Holding periods, counted as Japan's Civil Code counts them (articles 140 and 143).
import time { Date, epoch_day, month_length }

pub type Period = days(Size) | months(Size)

pub Period is Shown {
  fn text(self) -> Text {
    match self {
      :days(count) => "{count} {if count == 1 { "day" } else { "days" }}"
      :months(count) => "{count} {if count == 1 { "month" } else { "months" }}"
    }
  }
}

pub Period is FromText {
  misfit = "must be a period, such as 14 days or 3 months"

  fn read(text: Str) -> Period? {
    (digits, unit) = text.cut(' ')
    count = try Size.of(try digits.parse_digits(10))
    match try unit {
      "day" | "days" => :days(count)
      "month" | "months" => :months(count)
      else => none
    }
  }
}

// Returns the last day of a period that begins on the day after `event`, or none if that's past the
// year 9999.
pub fn Period.last_day_after(self, event: Date) -> Date? {
  claim if result is some(last_day) { @ends_on(event, last_day) and event <= last_day }
  claim (result is none) == @outlasts_calendar(event)

  match self {
    :days(count) => event.plus_days(count)
    :months(count) => {
      same_day = try event.plus_months(count)

      // A period that begins on the 1st runs for whole calendar months.
      if event == event.year_month().last_day() {
        same_day.year_month().last_day()
      } else {
        same_day
      }
    }
  }
}

// Whether a period that begins on the day after `event` has this last day.
internal spec fn Period.ends_on(self, event: Date, last_day: Date) -> Bool {
  match self {
    :days(count) => epoch_day(last_day) - epoch_day(event) == count
    :months(count) => {
      month_end = month_length(last_day.year, last_day.month)
      begins_on_first = event.day == month_length(event.year, event.month)
      (last_day.year - event.year) * 12 + last_day.month - event.month == count
        and last_day.day == if begins_on_first { month_end } else { min(event.day, month_end) }
    }
  }
}

internal spec fn Period.outlasts_calendar(self, event: Date) -> Bool {
  match self {
    :days(count) => epoch_day(event) + count > epoch_day(Date { year: 9999, month: 12, day: 31 })
    :months(count) => event.year * 12 + event.month + count > 9999 * 12 + 12
  }
}
