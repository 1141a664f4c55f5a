// When someone can expect to be released. A forecast never releases anyone by itself.
import time { Date }

pub type Release = free | on(Date) | overdue | undated

// Takes the forecast of each fact that still holds her. She's released with the last of them, so
// there's no date to give if any has none, or is still confidential after its day.
pub fn expected(forecasts: [Date?], today: Date) -> Release {
  claim (result is :free) == forecasts.is_empty()
  claim (result is :overdue)
    == any forecast in forecasts { forecast is some(day) and day.is_before(today) }
  claim (result is :on(_))
    == (forecasts.size > 0
      and every forecast in forecasts { forecast is some(day) and not day.is_before(today) })
  claim if result is :on(date) {
    any forecast in forecasts { forecast is some(day) and not day.is_before(date) }
  }

  // She isn't promised a day that has passed, or one on which a fact is expected to hold her still.
  claim if result is :on(date) {
    not date.is_before(today)
      and every forecast in forecasts { forecast is some(day) and not day.is_after(date) }
  }

  if forecasts.is_empty() { return :free }
  if forecasts.any(forecast => forecast is some(day) and day.is_before(today)) { return :overdue }

  var latest = today
  for forecast in forecasts {
    day = forecast else return :undated
    if day.is_after(latest) { latest = day }
  }

  :on(latest)
}

pub type Outlook = free | dated | overdue | undated

pub fn Release.outlook(self) -> Outlook {
  match self {
    :free => :free
    :on(_) => :dated
    :overdue => :overdue
    :undated => :undated
  }
}

pub fn Release.date(self) -> Date? {
  if self is :on(day) { day } else { none }
}
