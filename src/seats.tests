import keys
import tasks
import server/scenarios
import ./scenes { add_job, admin, stoppage_body, test_keys, with_server }

with scenarios
with Keys, keys.KeyChecks = test_keys()

test "a contract is seen by those who have a seat on it, and by staff" {
  with_server(() => {
    (north, south) = (add_job("north"), add_job("south"))
    captain = north.captain.client
    expect captain.get(north.path).text_at("name") == "north"
    expect captain.get(south.path).status() == 404
    expect captain.get("/contracts").int_at("items.size") == 1
    expect admin().get("/contracts").int_at("items.size") == 2
    expect admin().get("/contracts/99").status() == 404

    expect admin().delete("{north.path}/seats/{north.captain.id}").status() == 204
    expect captain.get(north.path).status() == 404
  })
}

test "only staff give out seats, one to a person, and take none themselves" {
  with_server(() => {
    job = add_job()
    (own_seat, engineer) = ("{job.path}/seats/{job.captain.id}", `{"post":"engineer"}`)
    expect job.captain.client.put(own_seat, engineer).status() == 403
    expect job.engineer.client.delete(own_seat).status() == 403
    expect admin().put("{job.path}/seats/1", engineer).status() == 409
    expect admin().put("{job.path}/seats/99", engineer).status() == 404

    expect admin().put(own_seat, engineer).status() == 204
    seats = job.engineer.client.get("{job.path}/seats")
    expect seats.int_at("items.size") == 2 and seats.text_at("items.0.post") == "engineer"
  })
}

test "a seat that has been removed can't be removed again" {
  with_server(() => {
    job = add_job(year: 2026)
    seat = "{job.path}/seats/{job.captain.id}"
    expect admin().delete(seat).status() == 204
    expect admin().delete(seat).status() == 404
  })
}

test "a write that races with a change of post is saved whole, or refused" {
  with_server(() => {
    job = add_job()
    ship = job.log("passing_ship", "01-10T08:00", "01-10T09:00")
    swell = stoppage_body("rough_water", "01-11T08:00", "01-11T09:00")
    statuses = simulate(only: [], () => tasks.map_index(4, i => match i {
      0 => job.captain.client.post("{job.path}/stoppages", swell).status()
      1 => job.accept(ship).status()
      2 => job.seat(job.captain, "engineer").status()
      else => job.seat(job.engineer, "captain").status()
    }))

    logged = admin().get("{job.path}/stoppages").int_at("items.size")
    decided = admin().get("{ship}/decisions").int_at("items.size")
    expect (statuses[0], logged) is (201, 2) | (403, 1)
    expect (statuses[1], decided) is (200, 1) | (403, 0)
    expect statuses[2..] == [204, 204]
  })
}
