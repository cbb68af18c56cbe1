// Most scenes happen on one day, and give a time by the clock alone, as in "10:15".
import json
import time
import ./bodies

// The time as the server writes it.
pub fn at(clock: Str) -> Text { "2027-03-02T{clock}:00.000Z" }

pub fn moment_at(clock: Str) -> Moment {
  time.parse(at(clock)) else panic("that isn't a time of day")
}

// The query for a report.
pub fn span(from: Str, until: Str) -> Text { "from={at(from)}&until={at(until)}" }

// ## Bodies that set a record's times

pub fn starting(from: Str) -> Text { json.object().put("starts_at", at(from)).finish() }
pub fn ending(until: Str) -> Text { json.object().put("ends_at", at(until)).finish() }

pub fn lasting(from: Str, until: Str) -> Text { bodies.period(moment_at(from), moment_at(until)) }
