// The JSON that requests send.
import json

pub fn level(
  vehicles: Int,
  water: Int,
  foam: Int,
  minutes_before: Int = 15,
  minutes_after: Int = 15,
) -> Text {
  json.object()
    .put("vehicles", vehicles)
    .put("water_liters", water)
    .put("foam_liters", foam)
    .put("standby_minutes_before", minutes_before)
    .put("standby_minutes_after", minutes_after)
    .finish()
}

pub fn vehicle(call_sign: Str, water: Int, foam: Int, seats: List<Text>) -> Text {
  json.object()
    .put("call_sign", call_sign)
    .put("water_liters", water)
    .put("foam_liters", foam)
    .put("seats", seats)
    .finish()
}

pub fn outage(from: Moment, until: Moment? = none) -> Text {
  body = json.object().put("starts_at", from).put("reason", "pump seal")
  if until is some(end) { body.put("ends_at", end).finish() } else { body.finish() }
}

pub fn firefighter(name: Str, qualifications: List<Text>) -> Text {
  json.object().put("name", name).put("qualifications", qualifications).finish()
}

pub fn flight(number: Str, scheduled_at: Moment, category: Int) -> Text {
  json.object()
    .put("number", number)
    .put("scheduled_at", scheduled_at)
    .put("category", category)
    .finish()
}

// These take two moments and not a Period, so that a test can send one that ends too soon.
pub fn period(from: Moment, until: Moment) -> Text {
  json.object().put("starts_at", from).put("ends_at", until).finish()
}

pub fn booking(from: Moment, until: Moment, reason: Str) -> Text {
  json.object().put("starts_at", from).put("ends_at", until).put("reason", reason).finish()
}

pub fn postings(crew: List<Int>, from: Moment, until: Moment) -> Text {
  json.object().put("firefighter_ids", crew).put("starts_at", from).put("ends_at", until).finish()
}
