import test_tabs { css }
import server/scenarios { anonymous, becomes_true }
import ./helpers/accounts { joined, photographer }
import ./helpers/actions { add_picture, setting_preview, wide_png }
import ./main { play }

with scenarios

test "a client is shown a JPEG that the page made, and not the original" with test_tabs {
  play(() => {
    (mara, ann) = (photographer(), joined("ann"))
    fog = add_picture(mara, "Fog")
    desk = mara.open_tab("/pictures/{fog}")
    desk.add_file("notes.png", "image/png", "not a picture")
    desk.type(css("input[type=file]"), "notes.png")
    expect becomes_true(10s, () => desk.screen().contains("can't be read as a picture"))

    desk.add_file("fog.png", "image/png", wide_png())
    desk.type(css("input[type=file]"), "fog.png")
    expect becomes_true(10s, () => desk.is_visible("Replace the preview"))
    expect ann.get("/previews/{fog}").header("content-type") == "image/jpeg"
    expect ann.open_tab("/").count(css(".gallery img")) == 1
  })
}

test "only the photographer sets a preview, it has to be a picture, and visitors can't see it" {
  play(() => {
    (mara, ann) = (photographer(), joined("ann"))
    fog = add_picture(mara, "Fog")
    expect ann.send(setting_preview(fog, wide_png())) fails e and e.kind is :forbidden
    expect mara.send(setting_preview(fog, "<script>")) fails e
      and e.message.contains("Choose a JPEG")
    expect ann.get("/previews/{fog}").status() == 404
    mara.send(setting_preview(fog, wide_png()))
    expect ann.get("/previews/{fog}").status() == 200
    expect anonymous().get("/previews/{fog}").status() == 401
  })
}
