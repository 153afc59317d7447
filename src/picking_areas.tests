// The "Work areas" field, on each of the forms that has one.
import random
import test_tabs { BrowserTab, css }
import unicode
import server/scenarios { TestClient }
import ./areas
import ./helpers {
  added, area_ids_of, fill_in_lesson, pick_area, posted_for, signed_in, titles_to_do, withdraws,
  worker_in,
}
import ./main { play }
import ./people
import ./reports

const not_picked = "Pick an area from the list, or clear what you've typed."

// Adds North pit, Pit and Plant, and returns the ids of the last two.
fn pits_and_plant(officer: TestClient) -> (Text, Text) {
  _ = added(officer, "North pit")
  (added(officer, "Pit"), added(officer, "Plant"))
}

fn is_refused_at_areas(tab: BrowserTab) -> Bool {
  tab.texts(css(".field-error")) == [not_picked] and tab.is_focused("Work areas")
}

test "a lesson isn't posted while an area is typed but not picked" with scenarios, test_tabs {
  play(() => {
    officer = signed_in("admin")
    (pit, plant) = pits_and_plant(officer)
    (ann, bo) = (worker_in("ann", [pit]), worker_in("bo", [plant]))
    tab = officer.open_tab("/lessons/new")
    tab.click("Critical")
    tab.type("Who it's for", "areas")
    pick_area(tab, "Plant")
    tab.type("Work areas", "Pit")
    tab.press("tab")
    fill_in_lesson(tab)
    tab.click("Post lesson")
    expect is_refused_at_areas(tab) and titles_to_do(officer).is_empty()
    expect tab.value("Work areas") == "Pit" and tab.is_visible("Remove: Plant")
    expect tab.value("Title") == "Misfires" and tab.is_checked("Critical")
    expect tab.value("Question") == "You find a misfire. What next?"

    audience = each("Plant, Pit", "Plant", "Everyone")
    match audience {
      "Plant, Pit" => {
        tab.type("Work areas", "pit")
        tab.press("enter")
      }
      "Plant" => tab.type("Work areas", "")
      else => tab.type("Who it's for", "everyone")
    }

    tab.click("Post lesson")
    expect tab.is_visible("For: {audience}") and titles_to_do(bo) == ["Misfires"]
    expect titles_to_do(ann).is_empty() == (audience == "Plant")
  })
}

test "a person's areas aren't saved while one is typed but not picked" with scenarios, test_tabs {
  set_time_limit(2m)
  play(() => {
    officer = signed_in("admin")
    (pit, _) = pits_and_plant(officer)
    _ = worker_in("ann", [pit])
    tab = officer.open_tab("/people")
    tab.click("Change ann@example.com")
    tab.click("Set work areas")
    tab.type("Work areas", "Plant")
    tab.click("Save")
    expect is_refused_at_areas(tab) and tab.is_visible("Where ann works")
    expect tab.value("Work areas") == "Plant" and area_ids_of(officer, "ann") == [pit]
  })
}

test "Enter picks Pit, and not North pit" with scenarios, test_tabs {
  play(() => {
    officer = signed_in("admin")
    _ = pits_and_plant(officer)
    tab = officer.open_tab("/people")
    tab.click("Invite someone")
    tab.type("Work areas", "Pit")
    expect tab.texts(css("[role=option]")) == ["Pit", "North pit"]
    tab.press("enter")
    expect tab.is_visible("Remove: Pit") and not tab.is_visible("Remove: North pit")
  })
}

// ## Every form
// Add any new form that has the field here.

type AreaForm = posting | editing | correcting | placing | inviting

// Opens a form that's ready to send, with Plant chosen.
fn opened(officer: TestClient, form: AreaForm, plant: Text) -> BrowserTab {
  rock = posted_for(officer, "Rock", [plant])
  if form is :correcting { withdraws(officer, rock) }
  tab = officer.open_tab(match form {
    :posting => "/lessons/new"
    :editing => "/lessons/{rock}/edit"
    :correcting => "/lessons/{rock}/correct"
    :placing | :inviting => "/people"
  })

  match form {
    :posting => {
      fill_in_lesson(tab)
      tab.type("Who it's for", "areas")
    }
    :editing | :correcting => {
      tab.type("Title", "Misfires")
      return tab
    }
    :placing => {
      tab.click("Change admin@example.com")
      tab.click("Set work areas")
    }
    :inviting => {
      tab.click("Invite someone")
      tab.type("Their name", "flo")
      tab.type("Their email", "flo@example.com")
    }
  }

  pick_area(tab, "Plant")
  tab
}

// The names of the areas that one of those forms has saved, which are none until it's accepted.
fn saved_areas(officer: TestClient) -> List<Text> {
  ids = officer.send(Server.people.list()).flat_map(it => copy it.area_ids)
    + officer.send(Server.reports.lessons())
      .filter(it => it.posting.bulletin.title == "Misfires")
      .flat_map(it => it.posting.bulletin.audience.area_ids())

  officer.send(Server.areas.list()).filter(it => ids.has(it.id)).map(it => Text(it.name))
}

fn send_form(tab: BrowserTab) { tab.press_in(css("form .primary"), "enter") }

test "every form is refused with text left in the field, but not with only spaces"
    with scenarios, test_tabs {
  set_time_limit(2m)
  form = AreaForm.all[each(0..AreaForm.all.size)]
  play(() => {
    officer = signed_in("admin")
    tab = opened(officer, form, pits_and_plant(officer).1)
    for left in ["Plant", "Pti", " Pit "] {
      tab.type("Work areas", left)
      send_form(tab)
      expect is_refused_at_areas(tab) and tab.value("Work areas") == left
      expect saved_areas(officer).is_empty() and officer.send(Server.people.list()).size == 1
    }

    tab.type("Work areas", each(" ", "\u{a0} "))
    send_form(tab)
    expect saved_areas(officer) == ["Plant"]
  })
}

test "after any steps in the field, a form saves just what the field shows, or else nothing"
    with scenarios, test_tabs {
  set_time_limit(2m)
  (form, seed) = (AreaForm.all[each(0..AreaForm.all.size)], each(0..3))
  play(() => {
    officer = signed_in("admin")
    tab = opened(officer, form, pits_and_plant(officer).1)
    var rng = random.new(u64(seed * AreaForm.all.size + Int(form)))
    for _ in 0..4 {
      text = ["Pit", "north", "Pti", "p", " ", ""][rng.below(6)]
      if rng.below(2) == 0 { tab.type("Work areas", text) } else { tab.paste("Work areas", text) }
      is_offering = tab.count(css("[role=option]")) > 0
      match rng.below(6) {
        0 if is_offering => tab.press("enter")
        1 if is_offering => tab.click(css("[role=option]:last-child"))
        2 if is_offering => tab.press("escape")
        3 if tab.is_visible("Remove: Pit") => tab.press_in("Remove: Pit", "enter")
        else => tab.press("tab")
      }
    }

    shown = ["North pit", "Pit", "Plant"].filter(name => tab.is_visible("Remove: {name}"))
    has_text_left = not tab.value("Work areas").is_blank()
    send_form(tab)
    if has_text_left {
      expect is_refused_at_areas(tab) and saved_areas(officer).is_empty()
    } else {
      expect saved_areas(officer).join(", ") == shown.join(", ")
    }
  })
}

// Some of these are part of a name that's listed earlier, and some aren't spaced as they read.
test "Enter picks the area whose whole name is typed, whatever the others are called"
    with scenarios, test_tabs {
  set_time_limit(2m)
  names: [Text] = [
    "Pit",
    "North\u{a0}pit",
    " Far north  pit",
    "Cafe",
    "Café",
    "Süd",
    "Alt Süd",
    "Straße",
  ]
  play(() => {
    officer = signed_in("admin")
    for name in names { _ = added(officer, name) }
    tab = officer.open_tab("/people")
    tab.click("Invite someone")
    for name in names {
      read_as = unicode.words(name).join(" ")
      for typed in [copy read_as, unicode.upper(read_as), " {unicode.lower(read_as)} "] {
        tab.type("Work areas", typed)
        tab.press("enter")
        chip = css("[aria-label^=Remove]")
        expect tab.attribute(chip, "aria-label") == "Remove: {name}"
        tab.press_in(chip, "enter")
      }
    }
  })
}
