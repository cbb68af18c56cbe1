// Accounts and their tokens.
import server/scenarios { anonymous }
import server/two_worlds
import ../main { with_server }
import ./helpers/replies { created }
import ./helpers/requests { add_firefighter, add_vehicle, chief, hire, post_crew, with_token }

with scenarios

test "only a chief hands out tokens, and a new token ends the last one" {
  with_server(() => {
    (ann, bo) = (hire("ann", :chief), hire("bo", :watch_officer))
    expect ann.get("/accounts").text_at("items.1.role") == "watch_officer"
    expect anonymous().get("/accounts").status() == 401
    expect bo.post("/accounts/1/token", "").status() == 403
    expect chief().post("/accounts/1/token", "").status() == 201
    expect ann.get("/accounts").status() == 401
  })
}

test "a removed account can't sign in" {
  with_server(() => {
    ann = hire("ann", :chief)
    expect chief().delete("/accounts/1").status() == 204
    expect ann.get("/accounts").status() == 401
    expect chief().delete("/accounts/1").status() == 404
  })
}

test "a token outlasts the chief who made it, and /healthz needs none" {
  with_server(() => {
    ann = hire("ann", :chief)
    id = created(ann.post("/accounts", `{"name":"mo","role":"mechanic"}`))
    mechanic = with_token("mo", ann.post("/accounts/{id}/token", "").text_at("token"))
    expect chief().delete("/accounts/1").status() == 204

    expect ann.get("/vehicles").status() == 401
    expect mechanic.get("/vehicles").status() == 200
    expect anonymous().get("/vehicles").status() == 401
    expect anonymous().get("/healthz").status() == 200
  })
}

test "nobody but a chief learns anything of an account or its token" {
  set_time_limit(120s)
  two_worlds.run(with_server, worlds => {
    others = [hire("sam", :scheduler), hire("mo", :mechanic), hire("olga", :watch_officer)]
    _ = worlds.secretly(owner: chief(), outsiders: others + [anonymous()], () => {
      id = created(chief().post("/accounts", `{"name":"deputy","role":"chief"}`))
      chief().post("/accounts/{id}/token", "")
    })

    // The library can't make up a request for this route.
    vehicle = add_vehicle("Crash 1", 1, 1, ["driver"])
    driver = add_firefighter("Ann", ["driver"])
    for other in others { _ = post_crew(other, vehicle, [driver], "06:00", "18:00") }
  })
}
