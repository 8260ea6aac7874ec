// Holding periods, counted as Japan's Civil Code counts them (articles 140 and 143).
import time { Date }

pub type Period = days(Size) | months(Size)

pub Period is Shown {
  fn text(self) -> Text {
    match self {
      :days(count) => "{count} {if count == 1 { "day" } else { "days" }}"
      :months(count) => "{count} {if count == 1 { "month" } else { "months" }}"
    }
  }
}

pub Period is FromText {
  misfit = "must be a period, such as 14 days or 3 months"

  fn read(text: Str) -> Period? {
    (digits, unit) = text.cut(' ')
    count = try Size.of(try digits.parse_digits(10))
    match try unit {
      "day" | "days" => :days(count)
      "month" | "months" => :months(count)
      else => none
    }
  }
}

// Returns the last day of a period that begins on the day after `event`, or none if that's past the
// year 9999.
pub fn Period.last_day_after(self, event: Date) -> Date? {
  match self {
    :days(count) => event.plus_days(count)
    :months(count) => {
      same_day = try event.plus_months(count)

      // A period that begins on the 1st runs for whole calendar months.
      if event == event.year_month().last_day() {
        same_day.year_month().last_day()
      } else {
        same_day
      }
    }
  }
}
