// What officers do to work areas.
import calls { Edit, Seen }
import server/backend { Request, Staff, Tx }
import ../share/stand_in { StandIn }
import ../share/wording { reading }
import ./access
import ./area { Area, AreaName, Audience }
import ./state { database, State }

export query list(staff: Staff, db: State) -> List<Area> { access.areas(db, staff) }

// How many current workers a lesson would be for.
export query count_workers(staff: Staff, request: Request, audience: Audience) -> Int {
  accounts = access.crew_accounts(staff)
  crew = database.read(request, db => access.crew(db, staff, accounts))
  crew.count(worker => audience.includes(worker.area_ids))
}

// Returns the new area's id.
export mutation add(staff: Staff, edit db: State, edit tx: Tx, name: AreaName) -> Text {
  claim identical(db, State { ..old db, areas: db.areas })

  id = tx.new_id()
  check_name(access.areas(db, staff), Area { id, name })
  db.areas.insert(id, name)
  id
}

export mutation rename(staff: Staff, edit db: State, id: Text, change: Edit<AreaName>) -> AreaName {
  claim identical(db, State { ..old db, areas: db.areas })

  name = change.over(access.area_to_change(db, staff, id).name)
  check_name(access.areas(db, staff), Area { id, name })
  db.areas.put(id, name)
  name
}

export mutation remove(staff: Staff, edit db: State, seen: Seen<Area>) {
  claim identical(db, State { ..old db, areas: db.areas })

  saved = access.area_to_change(db, staff, seen.value.id)
  seen.check_unchanged(saved)
  (people, lessons) = (db.count_people_in(saved.id), db.count_lessons_naming(saved.id))
  if people > 0 or lessons > 0 {
    in_use = "{people.with_noun("person", "people")} and {lessons.with_noun("lesson", "lessons")}"
    fail calls.invalid("“{saved.name}” can't be removed, since it still has {in_use}.")
  }

  db.areas.remove(saved.id)
}

// An area can be removed while it's chosen on someone's form.
pub fn check_exist(db: State, ids: [Text]) {
  if not ids.all(id => db.areas.has(id)) {
    fail calls.invalid("An area that you chose has been removed. Take it off, and try again.")
  }
}

// These rules aren't on `AreaName`, since a saved board may have a name that breaks one.
fn check_name(areas: [Area], named: Area) {
  words = reading(named.name)
  if words.is_empty() { fail calls.invalid("Enter a name that can be seen.") }
  if StandIn.all.first_where(it => reading(it.label) == words) is some(taken) {
    fail calls.invalid(
      "An area can't be called “{taken.label}”, since that's shown for {taken.shown_for}."
    )
  }

  if areas.first_where(it => it.id != named.id and reading(it.name) == words) is some(other) {
    fail calls.invalid("There's already an area called “{other.name}”.")
  }
}
