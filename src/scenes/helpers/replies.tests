// Reads the server's replies.
import server/scenarios { Reply }

// Returns the id of what a request made.
pub fn created(reply: Reply) -> Int {
  expect reply.status() == 201
  reply.int_at("id")
}
