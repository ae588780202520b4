import server/scenarios { wait }
import ../share/samples { french_ads }
import ./helpers/accounts { joined, photographer }
import ./helpers/actions {
  add_picture, ask, ending, grant_free, licensed, newest_license, request, runs,
}
import ./main { play }

with scenarios

test "ending a license frees its later days for a request that's waiting" {
  play(() => {
    (mara, ann, bo) = (photographer(), joined("ann"), joined("bo"))
    fog = add_picture(mara, "Fog")
    held = licensed(ann, fog, french_ads("2027-03-01", "2027-03-20"))
    id = ask(bo, fog, french_ads("2027-03-01", "2027-03-31"))
    grant_free(mara, id)
    expect runs(bo, id) == [(20, :clash), (11, :granted)]

    mara.send(ending(held, "2027-03-06"))
    expect runs(bo, id) == [(5, :clash), (15, :available), (11, :granted)]
    grant_free(mara, id)
    expect runs(bo, id) == [(5, :clash), (26, :granted)]
    expect runs(ann, held.request_id) == [(5, :granted), (15, :ended)]
    expect request(ann, held.request_id).stage is :granted
    expect newest_license(ann).in_force == french_ads("2027-03-01", "2027-03-05")
  })
}

test "rights are freed only when every license in the way has ended" {
  play(() => {
    (mara, march) = (photographer(), french_ads("2027-03-01", "2027-03-31"))
    fog = add_picture(mara, "Fog")
    shared = ["ann", "bo"].map(name => licensed(joined(name), fog, march, is_exclusive: false))
    id = ask(joined("cy"), fog, march)
    mara.send(ending(shared[0], "2027-03-01"))
    expect runs(mara, id) == [(31, :clash)]
    mara.send(ending(shared[1], "2027-03-31"))
    expect runs(mara, id) == [(30, :clash), (1, :available)]
  })
}

test "a license is upcoming, in force through its last day, and then expired" {
  play(() => {
    ann = joined("ann")
    held = licensed(ann, add_picture(photographer(), "Fog"), french_ads("2027-03-02", "2027-03-03"))
    for expected in [Standing.upcoming, :active, :active, :expired] {
      expect newest_license(ann).standing == expected
      wait(24h)
    }

    expect photographer().send(ending(held, "2027-03-05")) fails e
      and e.message.contains("already over")
  })
}

test "a license can be shortened again or canceled, but never lengthened or ended in the past" {
  play(() => {
    (mara, ann) = (photographer(), joined("ann"))
    held = licensed(ann, add_picture(mara, "Fog"), french_ads("2027-03-05", "2027-03-31"))
    expect mara.send(ending(held, "2027-02-28")) fails e and e.message.contains("has passed")
    expect mara.send(ending(held, "2027-04-01")) fails e and e.message.contains("up to 31 Mar 2027")
    mara.send(ending(held, "2027-03-11"))
    expect mara.send(ending(held, "2027-03-21")) fails e
      and e.message.contains("changed since you saw")
    expect mara.send(ending(newest_license(mara), "2027-03-11")) fails e
      and e.message.contains("up to 10 Mar")

    mara.send(ending(newest_license(mara), "2027-03-05"))
    expect newest_license(ann).standing is :canceled
      and request(ann, held.request_id).stage is :ended
    expect mara.send(ending(newest_license(mara), "2027-03-02")) fails e
      and e.message.contains("already been canceled")
  })
}

test "a client lists only their own licenses, and can't end any" {
  play(() => {
    (ann, bo) = (joined("ann"), joined("bo"))
    held = licensed(ann, add_picture(photographer(), "Fog"), french_ads("2027-03-01", "2027-03-31"))
    expect bo.send(Server.licenses.list()).is_empty()
    for client in [ann, bo] {
      expect client.send(ending(held, "2027-03-02")) fails e and e.kind is :forbidden
    }
  })
}
