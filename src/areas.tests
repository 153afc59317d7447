import test_tabs { css }
import unicode
import server/scenarios { TestClient, wait }
import ./helpers {
  added, fill_in_lesson, invited, joined, moves, pick_area, posted, posted_for, removes, renames,
  signed_in, three_areas, titles_on_board, titles_to_do, withdraws,
}
import ./main { play }
import ./people

fn area_names(officer: TestClient) -> List<Text> {
  officer.send(Server.areas.list()).map(it => Text(it.name))
}

test "an officer adds, renames and removes areas" with scenarios, test_tabs {
  play(() => {
    tab = signed_in("admin").open_tab("/settings")
    expect tab.is_visible("There are no areas yet, so everyone gets every lesson.")
    for name in ["Plant", "Pit"] {
      tab.type("New area", name)
      tab.click("Add area")
    }

    expect tab.texts(css(".areas li > div")) == ["Pit", "Plant"]
    tab.click("Rename Plant")
    tab.type("Its name", "Mill")
    tab.click("Rename it")
    expect tab.texts(css(".areas li > div")) == ["Mill", "Pit"]
    tab.click("Remove Pit")
    tab.click("Remove it")
    expect tab.texts(css(".areas li > div")) == ["Mill"]
  })
}

test "a name has 1 to 40 characters, and can't read the same as another" with scenarios, test_tabs {
  play(() => {
    officer = signed_in("admin")
    _ = (three_areas(officer), added(officer, "⛏".repeat(40)))
    tab = officer.open_tab("/settings")
    refusals: [(Text, Str)] = [
      (" pit ", "There's already an area called “Pit”."),
      (" ", "Enter a name of up to 40 characters."),
      ("Pla\u{ad}nt\u{a0}", "There's already an area called “Plant”."),
      ("x".repeat(41), "Enter a name of up to 40 characters."),
      ("\u{ad}", "Enter a name that can be seen."),
    ]

    for (name, message) in refusals {
      tab.type("New area", name)
      tab.click("Add area")
      expect tab.is_visible(message) and tab.value("New area") == name
    }

    expect area_names(officer) == ["Office", "Pit", "Plant", "⛏".repeat(40)]
  })
}

test "an area can be respelled, but can't take another's name" with scenarios {
  play(() => {
    officer = signed_in("admin")
    (pit, _, _) = three_areas(officer)
    expect renames(officer, pit, "Pit", "PLANT") fails e and e.message.contains("already an area")
    renames(officer, pit, "Pit", "PIT")
    expect area_names(officer) == ["Office", "PIT", "Plant"]
  })
}

const for_everyone =
  "An area can't be called “Everyone”, since that's shown for a lesson that goes to all."

test "an area can't be called Everyone, No area or Removed area" with scenarios, test_tabs {
  play(() => {
    officer = signed_in("admin")
    _ = added(officer, "Pit")
    tab = officer.open_tab("/settings")
    refusals: [(Str, Str)] = [
      ("Everyone", for_everyone),
      (" EVERYONE ", for_everyone),
      (
        "no  area",
        "An area can't be called “No area”, since that's shown for a person who has none.",
      ),
      (
        "Removed area",
        "An area can't be called “Removed area”, since that's shown for one that has been removed.",
      ),
    ]

    for (name, message) in refusals {
      tab.type("New area", name)
      tab.click("Add area")
      expect tab.is_visible(message) and tab.value("New area") == name
    }

    tab.type("New area", "Everyone underground")
    tab.click("Add area")
    tab.click("Rename Pit")
    tab.type("Its name", "everyone")
    tab.click("Rename it")
    expect tab.is_visible(for_everyone) and area_names(officer) == ["Everyone underground", "Pit"]
  })
}

// The words are read off the screens, so this follows any change to them.
test "no area can read as the words that a screen shows in place of one" with scenarios, test_tabs {
  play(() => {
    officer = signed_in("admin")
    (pit, plant, _) = three_areas(officer)
    _ = posted(officer, "A")
    withdraws(officer, posted_for(officer, "B", [plant]))
    removes(officer, plant, "Plant")
    tab = officer.open_tab("/lessons")
    var shown = tab.texts(css("tbody td:nth-child(6)"))
    tab.visit("/people")
    shown += tab.texts(css("tbody td:nth-child(4)"))
    expect Set.of(shown).size == 3

    for words in shown {
      for name in [
        copy words,
        unicode.upper(words),
        "\u{200b} {words.replace(" ", "\u{a0} ")}\u{ad} ",
      ] {
        expect added(officer, name) fails e and e.message.contains("“{words}”")
        expect renames(officer, pit, "Pit", name) fails e and e.message.contains("“{words}”")
      }

      _ = added(officer, "{words} yet")
    }
  })
}

test "an area that was saved under such a name can be read and renamed, and blocks no other" {
  name = AreaName.of(each("Everyone", "No area", "Removed area")) else panic("it wouldn't be read")
  saved = [Area { id: "old", name }]
  check_name(saved, Area { id: "old", name: "Surface" })
  check_name(saved, Area { id: "new", name: "Pit" })
}

test "an area isn't changed by a worker, or from an old screen" with scenarios {
  play(() => {
    (officer, ann) = (signed_in("admin"), joined("ann"))
    (pit, _, _) = three_areas(officer)
    expect added(ann, "Canteen") fails e and e.kind is :forbidden
    expect renames(ann, pit, "Pit", "Hole") fails e and e.kind is :forbidden
    expect removes(ann, pit, "Pit") fails e and e.kind is :forbidden

    renames(officer, pit, "Pit", "Open pit")
    expect renames(officer, pit, "Pit", "Hole") fails e and e.code == "changed_elsewhere"
    expect removes(officer, pit, "Pit") fails e and e.code == "changed_elsewhere"
    removes(officer, pit, "Open pit")
    expect renames(officer, pit, "Open pit", "Pit") fails e and e.kind is :not_found
  })
}

// ## Removing an area

test "an area isn't removed while anyone is in it, or a lesson on the board names it"
    with scenarios, test_tabs {
  play(() => {
    officer = signed_in("admin")
    (pit, _, _) = three_areas(officer)
    ((ann, ann_id), a) = (invited("ann", area_ids: [pit]), posted_for(officer, "A", [pit]))
    renames(officer, pit, "Pit", "Open pit")
    expect titles_to_do(ann) == ["A"]
    officer.send(Server.people.set_disabled(ann_id, true))
    tab = officer.open_tab("/settings")
    tab.click("Remove Open pit")
    tab.click("Remove it")
    expect tab.has_text(css("body"), "can't be removed, since it still has 1 person and 1 lesson.")

    if each(true, false) {
      moves(officer, "ann", [])
      expect removes(officer, pit, "Open pit") fails e
        and e.message.contains("0 people and 1 lesson")
      withdraws(officer, a)
    } else {
      withdraws(officer, a)
      expect removes(officer, pit, "Open pit") fails e
        and e.message.contains("1 person and 0 lessons")
      moves(officer, "ann", [])
    }

    removes(officer, pit, "Open pit")
    tab.visit("/lessons/{a}")
    expect tab.texts(css("h1")) == ["A"] and tab.is_visible("For: Removed area")
  })
}

test "a form that has a removed area is refused, and keeps what was typed"
    with scenarios, test_tabs {
  play(() => {
    officer = signed_in("admin")
    (pit, _, _) = three_areas(officer)
    (rock, gas) = (posted(officer, "Rock"), posted_for(officer, "Gas", [pit]))
    withdraws(officer, gas)
    address = each("/lessons/new", "/lessons/{rock}/edit", "/lessons/{gas}/correct")
    tab = officer.open_tab(address)
    if address == "/lessons/new" { fill_in_lesson(tab) } else { tab.type("Title", "Misfires") }
    if not address.ends_with("/correct") {
      tab.type("Who it's for", "areas")
      pick_area(tab, "Pit")
    }

    removes(officer, pit, "Pit")
    wait(5s)
    tab.click(css("form .primary"))
    expect tab.is_visible("An area that you chose has been removed. Take it off, and try again.")
    expect tab.value("Title") == "Misfires" and titles_on_board(officer) == ["Rock"]

    tab.click("Remove: Removed area")
    pick_area(tab, "Plant")
    tab.click(css("form .primary"))
    expect tab.texts(css("h1")) == ["Misfires"] and tab.is_visible("For: Plant")
  })
}

test "nobody is put in an area that has been removed" with scenarios {
  play(() => {
    officer = signed_in("admin")
    (pit, plant, _) = three_areas(officer)
    removes(officer, pit, "Pit")
    inviting = Server.people.invite("flo", "flo@example.com", :worker, [plant, pit])
    expect officer.send(inviting) fails e and e.message.contains("has been removed")
    expect moves(officer, "admin", [plant, pit]) fails e and e.message.contains("has been removed")
    expect officer.send(Server.people.list()).map(it => it.area_ids.size) == [0]
  })
}
