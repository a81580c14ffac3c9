import keys
import tasks
import server/scenarios
import ./log_book { Kind }
import ./scenes { Job, add_job, add_person, admin, test_keys, with_server }

with scenarios
with Keys, keys.KeyChecks = test_keys()

test "an engineer may change their mind, and each decision is kept" {
  with_server(() => {
    job = add_job()
    ship = job.log("passing_ship", "01-10T08:00", "01-10T09:00")
    expect job.dispute(ship, " ").status() == 400
    expect job.dispute(ship, "No ship called.").text_at("status") == "disputed"
    expect job.accept(ship).text_at("status") == "accepted"
    expect job.accept(ship).status() == 409
    expect job.withdraw(ship).status() == 409
    expect job.dispute(ship).status() == 200

    history = job.captain.client.get("{ship}/decisions")
    expect history.int_at("items.size") == 3
    expect history.text_at("items.0.reason") == "No ship called."
    expect history.int_at("items.1.decided_by") == job.engineer.id
  })
}

test "each decision is saved or refused as NOTES.md says, for every kind and status" {
  with_server(() => {
    job = add_job()
    for kind in Kind.all {
      for from in Status.all {
        for to in [Status.accepted, :disputed, :withdrawn] {
          is_allowed = match to {
            :accepted => from is :pending | :disputed
            :disputed => from is :pending | :accepted
            else => from is :disputed or from is :pending and kind is not :breakdown
          }

          stoppage = job.log_as(kind.name, from)
          reply = job.decide(kind.name, stoppage, to)
          expect reply.status() == if is_allowed { 200 } else { 409 }
          if is_allowed { expect reply.text_at("status") == to.name }
          if is_allowed and to is :withdrawn { expect job.accept(stoppage).status() == 409 }
          expect admin().get(stoppage).text_at("status")
            == (if is_allowed { to } else { from }).name
        }
      }
    }
  })
}

test "nobody decides for the other side, or on a stoppage that they logged" {
  with_server(() => {
    (job, other) = (add_job("north"), add_job("south"))
    ship = job.log("passing_ship", "01-10T08:00", "01-10T09:00")
    expect job.captain.client.post("{ship}/accept", "").status() == 403
    expect admin().post("{ship}/accept", "").status() == 403
    expect job.captain.client.post("{ship}/dispute", `{"reason":"No."}`).status() == 403
    expect admin().post("{ship}/dispute", `{"reason":"No."}`).status() == 403
    expect admin().post("{ship}/withdraw", "").status() == 403
    expect job.engineer.client.post("{ship}/withdraw", "").status() == 403
    expect other.accept(ship).status() == 404
    expect other.accept(ship.replace(job.path, other.path)).status() == 404

    expect job.seat(job.captain, "engineer").status() == 204
    promoted = Job { ..job, engineer: job.captain }
    expect promoted.accept(ship).status() == 403 and promoted.dispute(ship).status() == 403
    expect admin().get(ship).text_at("status") == "pending"

    // Nor can they overturn what another engineer has decided.
    expect job.accept(ship).status() == 200 and promoted.dispute(ship).status() == 403
    expect job.dispute(ship).status() == 200 and promoted.accept(ship).status() == 403
    expect admin().get("{ship}/decisions").int_at("items.size") == 2
  })
}

// The captain who logged it is refused twice over, so only another shows that the post is checked.
test "a captain may withdraw another's stoppage, but not accept or dispute it" {
  with_server(() => {
    job = add_job()
    mate = job.with_second_captain().captain
    ship = job.log_as("passing_ship", :pending)
    as_mate = Job { ..job, captain: mate, engineer: mate }
    expect as_mate.accept(ship).status() == 403 and as_mate.dispute(ship).status() == 403
    expect as_mate.withdraw(ship).status() == 200
  })
}

test "anyone whose job it isn't is refused a withdrawal, for every kind and status" {
  with_server(() => {
    (job, other) = (add_job("north"), add_job("south"))
    (mate, promoted) = (job.with_second_captain().captain, add_person("promoted"))
    for kind in Kind.all {
      for status in Status.all {
        expect job.seat(promoted, "captain").status() == 204
        stoppage = Job { ..job, captain: promoted }.log_as(kind.name, status)
        before = admin().get("{stoppage}/decisions").body
        if kind is :breakdown {
          expect promoted.withdraw(stoppage).status() == 403
          expect mate.withdraw(stoppage).status() == 403
        } else {
          expect job.engineer.withdraw(stoppage).status() == 403
        }

        expect job.seat(promoted, "engineer").status() == 204
        expect promoted.withdraw(stoppage).status() == 403
        expect admin().post("{stoppage}/withdraw", "").status() == 403
        for outsider in [other.captain, other.engineer] {
          expect outsider.withdraw(stoppage).status() == 404
          expect outsider.withdraw(stoppage.replace(job.path, other.path)).status() == 404
        }

        expect admin().get("{stoppage}/decisions").body == before
      }
    }
  })
}

test "when a stoppage is accepted and withdrawn at once, only one of those happens" {
  with_server(() => {
    job = add_job()
    ship = job.log("passing_ship", "01-10T08:00", "01-10T09:00")
    replies = tasks.map_index(2, i => if i == 0 { job.accept(ship) } else { job.withdraw(ship) })
    expect replies.map(reply => reply.status()).sorted() == [200, 409]

    winner = if replies[0].status() == 200 { "accepted" } else { "withdrawn" }
    expect admin().get(ship).text_at("status") == winner
    expect admin().get("{ship}/decisions").int_at("items.size") == 1
  })
}

test "decisions that race are saved as if they'd taken turns" {
  with_server(() => {
    job = add_job()
    breakdown = job.log_as("breakdown", :pending)
    sent = [Status.accepted, :disputed, :withdrawn]
    replies = simulate(
      only: [],
      () => tasks.map(sent, status => job.decide("breakdown", breakdown, status)),
    )

    history = admin().get("{breakdown}/decisions")
    saved = List.filled_by(history.int_at("items.size"), at => history.text_at("items.{at}.status"))
    expect [
      "accepted disputed",
      "accepted disputed withdrawn",
      "disputed accepted",
      "disputed withdrawn",
    ].has(saved.join(" "))
    expect saved.last() == admin().get(breakdown).text_at("status")
    for at, status in sent {
      expect replies[at].status() == if saved.has(status.name) { 200 } else { 409 }
    }
  })
}
