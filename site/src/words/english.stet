import time { Date }
import ../rules/terms { MonthDay }

const months: List<Text> = [
  "Jan", "Feb", "Mar", "Apr", "May", "Jun", "Jul", "Aug", "Sep", "Oct", "Nov", "Dec",
]

pub fn month_day(day: MonthDay) -> Text { "{months[day.month - 1]} {day.day}" }

pub fn date(day: Date) -> Text { "{months[day.month - 1]} {day.day}, {day.year}" }

pub fn list(items: [Text]) -> Text {
  if items.size <= 2 { return items.join(" and ") }
  last = items.size - 1
  "{items[..last].join(", ")} and {items[last]}"
}

expect list([]) == ""
expect list(["oak", "ash"]) == "oak and ash"
expect list(["oak", "ash", "elm"]) == "oak, ash and elm"
