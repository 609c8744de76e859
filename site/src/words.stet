// How the guide writes its numbers.
import ./rules/night { Night }
import ./rules/settings { Settings }

pub fn degrees(celsius: Int) -> Text { "{celsius} °C".replace("-", "−") }

expect degrees(-6) == "−6 °C"

pub fn bakers(settings: Settings) -> Text {
  hands = settings.hands.with_noun("baker", "bakers")
  if settings.idlers() == 0 { hands } else { "{hands}, {settings.idlers()} idle" }
}

pub fn room_by_the_window(settings: Settings) -> Text {
  room = settings.room else return "no limit"
  trays = room.with_noun("tray", "trays")
  if settings.room_in_use() is none { "{trays}, unused" } else { trays }
}

pub fn average_wait(night: Night) -> Text {
  "{(F64(night.total_wait()) / F64(night.journeys.size)).to_fixed(1)} min"
}

// The night begins at ten in the evening.
fn hour_of_day(minute: Int) -> Int { (22 + minute / 60) % 24 }

pub fn hour_name(minute: Int) -> Text {
  match hour_of_day(minute) {
    22 => "10 pm"
    0 => "midnight"
    6 => "6 am"
    12 => "noon"
    hour => "{hour % 12}"
  }
}

pub fn time_of_day(minute: Int) -> Text {
  hour = hour_of_day(minute)
  "{(hour + 11) % 12 + 1}:{(minute % 60).zero_pad(2)} {if hour < 12 { "am" } else { "pm" }}"
}

expect [0, 119, 120, 185].map(time_of_day) == ["10:00 pm", "11:59 pm", "12:00 am", "1:05 am"]

pub fn duration(minutes: Int) -> Text {
  match (minutes / 60, minutes % 60) {
    (0, rest) => "{rest} min"
    (hours, 0) => "{hours} h"
    (hours, rest) => "{hours} h {rest} min"
  }
}
