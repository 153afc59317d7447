// The "Work areas" field, on each of the forms that has one.
import test_tabs { BrowserTab, css }
import server/scenarios { TestClient }
import ./account { signed_in }
import ./areas { added }
import ./lessons { fill_in_lesson }
import ./main { play }
import ./people { area_ids_of, pick_area, worker_in }
import ./today { titles_to_do }

const not_picked = "Pick an area from the list, or clear what you've typed."

// Adds North pit, Pit and Plant, and returns the ids of the last two.
fn pits_and_plant(officer: TestClient) -> (Text, Text) {
  _ = added(officer, "North pit")
  (added(officer, "Pit"), added(officer, "Plant"))
}

fn is_refused_at_areas(tab: BrowserTab) -> Bool {
  tab.texts(css(".field-error")) == [not_picked] and tab.is_focused("Work areas")
}

test "a lesson isn't posted while an area is typed but not picked" with scenarios, test_tabs {
  play(() => {
    officer = signed_in("admin")
    (pit, plant) = pits_and_plant(officer)
    (ann, bo) = (worker_in("ann", [pit]), worker_in("bo", [plant]))
    tab = officer.open_tab("/lessons/new")
    tab.click("Critical")
    tab.type("Who it's for", "areas")
    pick_area(tab, "Plant")
    tab.type("Work areas", "Pit")
    tab.press("tab")
    fill_in_lesson(tab)
    tab.click("Post lesson")
    expect is_refused_at_areas(tab) and titles_to_do(officer).is_empty()
    expect tab.value("Work areas") == "Pit" and tab.is_visible("Remove: Plant")
    expect tab.value("Title") == "Misfires" and tab.is_checked("Critical")
    expect tab.value("Question") == "You find a misfire. What next?"

    audience = each("Plant, Pit", "Plant", "Everyone")
    match audience {
      "Plant, Pit" => {
        tab.type("Work areas", "pit")
        tab.press("enter")
      }
      "Plant" => tab.type("Work areas", "")
      else => tab.type("Who it's for", "everyone")
    }

    tab.click("Post lesson")
    expect tab.is_visible("For: {audience}") and titles_to_do(bo) == ["Misfires"]
    expect titles_to_do(ann).is_empty() == (audience == "Plant")
  })
}

test "a person's areas aren't saved while one is typed but not picked" with scenarios, test_tabs {
  play(() => {
    officer = signed_in("admin")
    (pit, _) = pits_and_plant(officer)
    _ = worker_in("ann", [pit])
    tab = officer.open_tab("/people")
    tab.click("Change ann@example.com")
    tab.click("Set work areas")
    tab.type("Work areas", "Plant")
    tab.click("Save")
    expect is_refused_at_areas(tab) and tab.is_visible("Where ann works")
    expect tab.value("Work areas") == "Plant" and area_ids_of(officer, "ann") == [pit]
  })
}

test "Enter picks Pit, and not North pit" with scenarios, test_tabs {
  play(() => {
    officer = signed_in("admin")
    _ = pits_and_plant(officer)
    tab = officer.open_tab("/people")
    tab.click("Invite someone")
    tab.type("Work areas", "Pit")
    expect tab.texts(css("[role=option]")) == ["Pit", "North pit"]
    tab.press("enter")
    expect tab.is_visible("Remove: Pit") and not tab.is_visible("Remove: North pit")
  })
}
