import keys
import server/scenarios
import ./scenes { add_job, admin, test_keys, with_server }

with scenarios
with Keys, keys.KeyChecks = test_keys()

test "a contract is seen by those who have a seat on it, and by staff" {
  with_server(() => {
    (north, south) = (add_job("north"), add_job("south"))
    captain = north.captain.client
    expect captain.get(north.path).text_at("name") == "north"
    expect captain.get(south.path).status() == 404
    expect captain.get("/contracts").int_at("items.size") == 1
    expect admin().get("/contracts").int_at("items.size") == 2
    expect admin().get("/contracts/99").status() == 404

    expect admin().delete("{north.path}/seats/{north.captain.id}").status() == 204
    expect captain.get(north.path).status() == 404
  })
}

test "only staff give out seats, one to a person, and take none themselves" {
  with_server(() => {
    job = add_job()
    (own_seat, engineer) = ("{job.path}/seats/{job.captain.id}", `{"post":"engineer"}`)
    expect job.captain.client.put(own_seat, engineer).status() == 403
    expect job.engineer.client.delete(own_seat).status() == 403
    expect admin().put("{job.path}/seats/1", engineer).status() == 409
    expect admin().put("{job.path}/seats/99", engineer).status() == 404

    expect admin().put(own_seat, engineer).status() == 204
    seats = job.engineer.client.get("{job.path}/seats")
    expect seats.int_at("items.size") == 2 and seats.text_at("items.0.post") == "engineer"
  })
}
