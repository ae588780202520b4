import tasks
import server/scenarios { wait }
import ../share/pieces { Status }
import ../share/samples { french_ads }
import ./helpers/accounts { joined, photographer }
import ./helpers/actions {
  add_picture, ask, ending, grant_free, granting, licensed, look_at, request, runs,
}
import ./main { play }

with scenarios

test "the free pieces are granted, the clash waits, and declining it leaves the grant" {
  play(() => {
    (mara, ann, bo) = (photographer(), joined("ann"), joined("bo"))
    fog = add_picture(mara, "Fog")
    grant_free(mara, ask(ann, fog, french_ads("2027-03-11", "2027-03-15")))
    id = ask(bo, fog, french_ads("2027-03-01", "2027-03-31"), is_exclusive: false)
    expect runs(bo, id) == [(10, :available), (5, :clash), (16, :available)]

    grant_free(mara, id)
    expect runs(bo, id) == [(10, :granted), (5, :clash), (16, :granted)]
    mara.send(Server.decisions.decline(Seen.of(look_at(mara, id)), "Sorry."))
    expect runs(bo, id) == [(10, :granted), (5, :declined), (16, :granted)]
    expect request(bo, id).stage is :partly_granted
  })
}

test "an old screen can't grant rights that have gone to someone else since" {
  play(() => {
    (mara, ann, bo) = (photographer(), joined("ann"), joined("bo"))
    fog = add_picture(mara, "Fog")
    (is_first_exclusive, is_second_exclusive) = each((true, true), (true, false), (false, true))
    anns = ask(ann, fog, french_ads("2027-03-01", "2027-03-10"), is_exclusive: is_first_exclusive)
    bos = ask(bo, fog, french_ads("2027-03-10", "2027-03-31"), is_exclusive: is_second_exclusive)
    old_screen = look_at(mara, bos)
    grant_free(mara, anns)
    expect mara.send(granting(old_screen)) fails e and e.message.contains("changed since you saw")
    expect runs(bo, bos) == [(1, :clash), (21, :available)]
  })
}

test "an old screen can't grant twice, or grant a day that has passed or a withdrawn request" {
  play(() => {
    (mara, ann) = (photographer(), joined("ann"))
    fog = add_picture(mara, "Fog")
    screens = ["2027-03-01", "2027-04-01", "2027-05-01"].map(
      first => look_at(mara, ask(ann, fog, french_ads(first, "2027-06-30")))
    )
    wait(24h)
    expect mara.send(granting(screens[0])) fails e and e.message.contains("changed since you saw")
    ann.send(Server.requests.withdraw(screens[1].id))
    expect mara.send(granting(screens[1])) fails e and e.message.contains("“Withdrawn”")
    mara.send(granting(screens[2]))
    expect mara.send(granting(screens[2])) fails e and e.message.contains("“Granted”")
  })
}

test "a clash can't be granted by calling the server directly, and a client can't decide" {
  play(() => {
    (mara, ann, bo) = (photographer(), joined("ann"), joined("bo"))
    fog = add_picture(mara, "Fog")
    grant_free(mara, ask(ann, fog, french_ads("2027-03-01", "2027-03-10")))
    seen = look_at(mara, ask(bo, fog, french_ads("2027-03-01", "2027-03-31")))
    clash = Server.decisions.grant(Seen.of(seen), [french_ads("2027-03-01", "2027-03-10")])
    expect mara.send(clash) fails e and e.message.contains("Only this request's available pieces")
    forged = Carved {
      id: seen.id,
      pieces: seen.pieces.map(it => Piece { ..it, status: :available }),
    }

    expect mara.send(granting(forged)) fails e and e.code == "changed_elsewhere"
    expect mara.send(Server.decisions.grant(Seen.of(seen), [])) fails e
      and e.message.contains("at least one")

    expect bo.send(granting(seen)) fails e and e.kind is :forbidden
    expect bo.send(Server.decisions.decline(Seen.of(seen), "")) fails e and e.kind is :forbidden
    expect look_at(mara, seen.id) == seen
  })
}

test "of four grants of the same exclusive rights at once, exactly one succeeds" {
  play(() => {
    mara = photographer()
    fog = add_picture(mara, "Fog")
    screens = ["ann", "bo", "cy", "di"].map(
      name => look_at(mara, ask(joined(name), fog, french_ads("2027-04-01", "2027-04-30")))
    )
    simulate(only: [], () => {
      replies = tasks.map_index(screens.size, i => mara.post_call(granting(screens[i])))
      expect replies.count(reply => reply.status() == 200) == 1
      stages = mara.send(Server.requests.list()).map(it => it.stage.name)
      expect stages.sorted() == ["blocked", "blocked", "blocked", "granted"]
    })
  })
}

test "a grant is saved whole and once, even if the server crashes or its disk fails" {
  play(() => {
    (mara, ann, bo) = (photographer(), joined("ann"), joined("bo"))
    fog = add_picture(mara, "Fog")
    grant_free(mara, ask(ann, fog, french_ads("2027-04-11", "2027-04-15")))
    seen = look_at(mara, ask(bo, fog, french_ads("2027-04-01", "2027-04-30")))
    same_call = mara.with_header("idempotency-key", "k1")
    _ = simulate(() => same_call.post_call(granting(seen)))
    same_call.send(granting(seen))
    expect runs(bo, seen.id) == [(10, :granted), (5, :clash), (15, :granted)]
  })
}

test "of a grant and a withdrawal at once, exactly one succeeds" {
  play(() => {
    (mara, ann) = (photographer(), joined("ann"))
    seen = look_at(mara, ask(ann, add_picture(mara, "Fog"), french_ads("2027-04-01", "2027-04-30")))
    simulate(only: [], () => {
      statuses = tasks.map_index(2, i => {
        if i == 0 { return mara.post_call(granting(seen)).status() }
        ann.post_call(Server.requests.withdraw(seen.id)).status()
      })

      expect statuses.sorted() == [200, 400]
      expect runs(ann, seen.id)
        == [(30, if statuses[0] == 200 { Status.granted } else { Status.withdrawn })]
    })
  })
}

test "a grant that races an ending never takes the freed days, which she hasn't seen" {
  play(() => {
    (mara, ann, bo) = (photographer(), joined("ann"), joined("bo"))
    fog = add_picture(mara, "Fog")
    held = licensed(ann, fog, french_ads("2027-04-01", "2027-04-20"))
    seen = look_at(mara, ask(bo, fog, french_ads("2027-04-01", "2027-04-30")))
    simulate(only: [], () => {
      statuses = tasks.map_index(2, i => {
        mara.post_call(if i == 0 { granting(seen) } else { ending(held, "2027-04-06") }).status()
      })

      if statuses == [200, 200] {
        expect runs(bo, seen.id) == [(5, :clash), (15, :available), (10, :granted)]
      } else {
        expect statuses == [400, 200] and runs(bo, seen.id) == [(5, :clash), (25, :available)]
      }
    })
  })
}
