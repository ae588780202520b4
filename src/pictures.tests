import tasks
import test_tabs { css }
import server/scenarios { anonymous }
import ../share/samples { french_ads }
import ./helpers/accounts { joined, photographer }
import ./helpers/actions { add_picture, ask, grant_free, renaming, runs }
import ./main { play }

test "the photographer lists pictures, and a client finds them by title" with scenarios, test_tabs {
  play(() => {
    desk = photographer().open_tab("/pictures")
    expect desk.is_visible("No pictures yet")
    for title in ["Salt Flats", " harbor fog ", "Dunes"] {
      desk.click("Add a picture")
      desk.type("Title", title)
      desk.click("Add")
    }

    tab = joined("ann").open_tab("/")
    expect tab.texts(css(".gallery h2")) == ["Dunes", "harbor fog", "Salt Flats"]
    expect not tab.is_visible("Add a picture")
    tab.type("Search pictures", "FOG")
    expect tab.texts(css(".gallery h2")) == ["harbor fog"]
  })
}

test "a title can't be blank, or be used twice" with scenarios, test_tabs {
  play(() => {
    mara = photographer()
    _ = add_picture(mara, "Harbor Fog")
    tab = mara.open_tab("/pictures")
    tab.click("Add a picture")
    tab.type("Title", " ")
    tab.click("Add")
    expect tab.is_visible("Enter a title of up to 120 characters.")
    tab.type("Title", "harbor FOG ")
    tab.click("Add")
    expect tab.is_visible("Another picture already has that title.")
  })
}

test "a title with a second space, or a pasted one that doesn't break, is the same title"
    with scenarios {
  play(() => {
    mara = photographer()
    _ = add_picture(mara, "Harbor Fog")
    again: Title = each("Harbor  Fog", "Harbor\u{a0}Fog", "Har\u{ad}bor Fog")
    expect add_picture(mara, again) fails e and e.message.contains("already has that title")
  })
}

test "a title isn't listed again with another kind of i, or with the mark for a pasted image"
    with scenarios {
  play(() => {
    mara = photographer()
    titles: List<Title> = ["Fog", "Kızkulesi", "İzmir", "Église", "Sea"]
    ids = titles.map(title => add_picture(mara, title))
    again: Title = each("KIZKULESİ", "Kizkulesi", "izmir", "Fog\u{fffc}", "IZMIR")
    refusal = "Another picture already has that title."
    expect add_picture(mara, again) fails e and e.message == refusal
    expect mara.send(renaming(ids[4], "Sea", again)) fails e and e.message == refusal
    _ = add_picture(mara, "Eglise")
    expect mara.send(renaming(ids[2], "İzmir", "İZMİR")).title == "İZMİR"
  })
}

// A title as it reads is its words. The rest is what a keyboard or a paste may add.
type Word = fog | eglise | foge | ile | circumflexed_ile
type LetterI = plain | dotless | dotted_capital | with_separate_dot
type Gap = space | spaces | no_break | thin | tab | new_line
type Unseen = nothing | soft_hyphen | zero_width | word_joiner | direction_mark | image | annotation
data Typed { word: Word, letter_i: LetterI, is_capitals: Bool, unseen: Unseen, gap: Gap }

table spelled(word: Word) -> Str {
  :fog              => "Fog"
  :eglise           => "Église"
  :foge             => "Foge"
  :ile              => "ile"
  :circumflexed_ile => "i\u{302}le"
}

table i_text(letter: LetterI) -> Str {
  :plain             => "i"
  :dotless           => "ı"
  :dotted_capital    => "İ"
  :with_separate_dot => "i\u{307}"
}

table gap_text(gap: Gap) -> Str {
  :space    => " "
  :spaces   => "  "
  :no_break => "\u{a0}"
  :thin     => "\u{2009}"
  :tab      => "\t"
  :new_line => "\n"
}

table unseen_text(unseen: Unseen) -> Str {
  :nothing        => ""
  :soft_hyphen    => "\u{ad}"
  :zero_width     => "\u{200b}"
  :word_joiner    => "\u{2060}"
  :direction_mark => "\u{200e}"
  :image          => "\u{fffc}"
  :annotation     => "\u{fff9}\u{fffa}\u{fffb}"
}

fn Typed.text(self) -> Text {
  letters = spelled(@word).replace("i", i_text(@letter_i))
  word = if @is_capitals { unicode.upper(letters) } else { letters }
  unseen = unseen_text(@unseen)
  "{unseen}{word}{unseen}{gap_text(@gap)}{unseen}"
}

type Titles = List<(Typed, Typed)> where 4 <= it.size <= 12

test "a title is refused just when another has the same words, however they were typed" (
  titles: Titles,
) with scenarios {
  play(() => {
    mara = photographer()
    var listed = Set<(Word, Word)>()
    for (first, second) in titles {
      adding = Server.pictures.add(Details { title: first.text() + second.text() })
      is_new = listed.add((first.word, second.word))
      expect mara.post_call(adding).status() == if is_new { 200 } else { 400 }
    }
  })
}

test "of two pictures that are added at once, whose titles differ only in capitals, one is refused"
    with scenarios {
  play(() => {
    mara = photographer()
    titles: List<Title> = ["Fjærland Église", "FJÆRLAND ÉGLISE"]
    simulate(only: [], () => {
      statuses = tasks.map_index(
        2,
        i => mara.post_call(Server.pictures.add(Details { title: titles[i] })).status(),
      )
      expect statuses.sorted() == [200, 400] and mara.send(Server.pictures.list()).size == 1
    })
  })
}

test "a client can't list a picture, and a visitor can't see any" with scenarios {
  play(() => {
    expect add_picture(joined("ann"), "Mine") fails e and e.kind is :forbidden
    expect anonymous().send(Server.pictures.list()) fails e and e.kind is :signed_out
  })
}

test "a picture can be renamed, but not to another's title" with scenarios, test_tabs {
  play(() => {
    mara = photographer()
    (fog, _) = (add_picture(mara, "Fog"), add_picture(mara, "Dunes"))
    tab = mara.open_tab("/pictures/{fog}")
    tab.click("Edit")
    tab.type("Title", "dunes")
    tab.click("Save")
    expect tab.is_visible("Another picture already has that title.")
    tab.type("Title", "FOG")
    tab.type("Caption", "Bergen, at dawn")
    tab.click("Save")
    expect tab.texts(css("h1")) == ["FOG"] and tab.is_visible("Bergen, at dawn")

    from_old_screen = Edit.of(Details { title: "Fog" }, Details { title: "Mist" })
    expect mara.send(Server.pictures.update(fog, from_old_screen)) fails e
      and e.code == "changed_elsewhere"
  })
}

test "a retired picture takes no new requests, but a waiting one can be granted"
    with scenarios, test_tabs {
  play(() => {
    (mara, ann, march) = (photographer(), joined("ann"), french_ads("2027-03-01", "2027-03-31"))
    fog = add_picture(mara, "Fog")
    id = ask(ann, fog, march)
    desk = mara.open_tab("/pictures/{fog}")
    desk.click("Retire")
    expect ann.send(Server.pictures.list()).is_empty()
      and mara.send(Server.pictures.list()).size == 1
    expect not ann.open_tab("/pictures/{fog}").is_visible("Send request")
    expect ask(ann, fog, march) fails e and e.message.contains("has retired this picture")
    grant_free(mara, id)
    expect runs(ann, id) == [(31, :granted)]

    desk.click("Offer it again")
    expect ann.send(Server.pictures.list()).size == 1
  })
}
