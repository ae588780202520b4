import test_tabs { css }
import server/scenarios { TestClient, anonymous }
import ./account { joined, photographer }
import ./main { play }

pub fn add_picture(mara: TestClient, title: Title) -> Text {
  mara.send(Server.pictures.add(Details { title }))
}

test "the photographer lists pictures, and a client finds them by title" with scenarios, test_tabs {
  play(() => {
    desk = photographer().open_tab("/pictures")
    expect desk.is_visible("No pictures yet")
    for title in ["Salt Flats", " harbor fog ", "Dunes"] {
      desk.click("Add a picture")
      desk.type("Title", title)
      desk.click("Add")
    }

    tab = joined("ann").open_tab("/")
    expect tab.texts(css(".gallery h2")) == ["Dunes", "harbor fog", "Salt Flats"]
    expect not tab.is_visible("Add a picture")
    tab.type("Search pictures", "FOG")
    expect tab.texts(css(".gallery h2")) == ["harbor fog"]
  })
}

test "a title can't be blank, or be used twice" with scenarios, test_tabs {
  play(() => {
    mara = photographer()
    _ = add_picture(mara, "Harbor Fog")
    tab = mara.open_tab("/pictures")
    tab.click("Add a picture")
    tab.type("Title", " ")
    tab.click("Add")
    expect tab.is_visible("Enter a title of up to 120 characters.")
    tab.type("Title", "harbor FOG ")
    tab.click("Add")
    expect tab.is_visible("Another picture already has that title.")
  })
}

test "a client can't list a picture, and a visitor can't see any" with scenarios {
  play(() => {
    expect add_picture(joined("ann"), "Mine") fails e and e.kind is :forbidden
    expect anonymous().send(Server.pictures.list()) fails e and e.kind is :signed_out
  })
}
