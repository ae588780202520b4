// Starts on data that was saved while "İzmir" and "izmir" were different titles, and the desk went
// by a request's newest offer. Ann has a license for each of those pictures. The scene began with
// `partly_clashing` and ended on 11 March 2027, after Bo's offers had lapsed on 8 and 10 March, and
// the first had been extended to 15 March.
import calls { Edit }
import server/scenarios { TestClient, kill, start }
import ../share/samples { day, french_ads }
import ./desk
import ./helpers/accounts { photographer, signed_in }
import ./helpers/actions { add_picture, ask, grant_free, renaming, runs, wait_until }
import ./licenses
import ./main { play_on }
import ./pictures { Details }

with scenarios

const log_0: [u8] = embed "../test/support/before-title-and-lapse-rules/state.0"
const log_1: [u8] = embed "../test/support/before-title-and-lapse-rules/state.1"
const repeats: [u8] = embed "../test/support/before-title-and-lapse-rules/state.repeats"

fn play_on_saved(scene: fn()) {
  files: [(Str, [u8])] = [
    ("data/state.0", log_0),
    ("data/state.1", log_1),
    ("data/state.repeats", repeats),
  ]
  play_on(files, () => {
    wait_until("2027-03-12T12:00:00Z")
    scene()
  })
}

fn id_by_title(mara: TestClient, title: Str) -> Text {
  listed = mara.send(Server.pictures.list())
  copy (listed.first_where(it => it.details.title == title) else panic("not listed")).id
}

test "two saved pictures whose titles count as one keep their licenses, and can still be used" {
  play_on_saved(() => {
    (mara, bo) = (photographer(), signed_in("bo"))
    expect mara.send(Server.licenses.list()).map(it => it.picture) == ["Fog", "İzmir", "izmir"]
    (dotted, plain) = (id_by_title(mara, "İzmir"), id_by_title(mara, "izmir"))
    for picture_id in [dotted, plain] {
      id = ask(bo, picture_id, french_ads("2027-04-01", "2027-04-30"))
      grant_free(mara, id)
      expect runs(bo, id) == [(30, :granted)]
    }

    expect add_picture(mara, "IZMIR") fails e and e.message.contains("already has that title")
    expect mara.send(renaming(plain, "izmir", "İzmir")) fails e and e.kind is :invalid
    expect mara.send(renaming(dotted, "İzmir", "izmir")) fails e and e.kind is :invalid
    for (id, title) in [(dotted, "İzmir"), (plain, "izmir")] {
      captioning = Edit.of(Details { title }, Details { title, caption: "The bay" })
      expect mara.send(Server.pictures.update(id, captioning)).caption == "The bay"
    }

    mara.send(Server.pictures.set_retired(dotted, true))
    kill()
    start([])
    seen = Details { title: "izmir", caption: "The bay" }
    _ = mara.send(Server.pictures.update(plain, Edit.of(seen, Details { title: "İzmir at night" })))
    expect bo.send(Server.pictures.list()).map(it => it.details.title) == ["Fog", "İzmir at night"]
  })
}

test "the desk tells of the lapse of a saved offer that was extended past a newer one" {
  play_on_saved(() => {
    wait_until("2027-03-16T00:00:00Z")
    expect photographer().send(Server.desk.get()).lapses.values() == [day("2027-03-15")]
  })
}
