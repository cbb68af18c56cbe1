// Reads the server's replies.
import json
import server/scenarios { Reply }
import ../../samples

// Returns the id of what a request made.
pub fn created(reply: Reply) -> Int {
  expect reply.status() == 201
  reply.int_at("id")
}

pub fn expect_refusal(reply: Reply, code: Str, name: Str) {
  expect reply.status() == 409 and reply.text_at("code") == code
  expect reply.text_at("error").starts_with(name)
}

// This field of each of a list's items.
pub fn ints_in(reply: Reply, field: Str) -> List<Int> {
  List.filled_by(reply.int_at("items.size"), n => reply.int_at("items.{n}.{field}"))
}

pub fn texts_in(reply: Reply, field: Str) -> List<Text> {
  List.filled_by(reply.int_at("items.size"), n => reply.text_at("items.{n}.{field}"))
}

// Each of a list's periods, as in "06:00-18:00".
pub fn periods_in(reply: Reply, list: Str = "items") -> List<Text> {
  List.filled_by(reply.int_at("{list}.size"), n => {
    (from, until) = (reply.text_at("{list}.{n}.starts_at"), reply.text_at("{list}.{n}.ends_at"))
    "{from[11..16]}-{until[11..16]}"
  })
}

// A protection, as the server writes it.
pub fn amounts(vehicles: Int, water: Int, foam: Int) -> Text {
  json.encode(samples.level(vehicles, water, foam))
}
