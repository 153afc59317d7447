// Showing and choosing work areas, on any of the officers' screens.
import text_search
import widgets/combobox { MultiSelect, Option }
import ../../share/stand_in { StandIn }
import ../../share/wording { reading }
import ../../src/area { Area, Audience }

// A withdrawn lesson, or a form that's been left open, can name an area that has been removed.
fn name_of(all_areas: [Area], id: Str) -> Text {
  all_areas.first_where(it => it.id == id)?.name else StandIn.removed.label
}

pub fn names_of(all_areas: [Area], ids: [Text]) -> Text {
  ids.map(id => name_of(all_areas, id)).join(", ")
}

pub fn audience_text(all_areas: [Area], audience: Audience) -> Text {
  match audience {
    :everyone => StandIn.everyone.label
    :areas(ids) => names_of(all_areas, ids)
  }
}

// An area whose whole name has been typed comes first, since that's the one that Enter picks.
fn offered(all_areas: [Area], typed: Str) -> List<Area> {
  words = reading(typed)
  all_areas.filter(it => reading(it.name) == words)
    + all_areas.filter(it => reading(it.name) != words and text_search.contains(it.name, typed))
}

const not_picked = "Pick an area from the list, or clear what you've typed."

// A removed area stays chosen until the officer takes it off, so that they decide what replaces it.
// Give this a `form-part`. Without one, text that's left in it doesn't stop the form.
pub view AreaPicker(all_areas: List<Area>, ids: List<Text>, on.choose: List<Text>, ...MultiSelect) {
  var typed = ""

  <label for="area-picker">"Work areas"</label>
  <MultiSelect
    id="area-picker"
    chosen={ids.map(id => Option { value: id, label: name_of(all_areas, id) })}
    options={offered(all_areas, @typed).map(it => Option { value: it.id, label: it.name })}
    no_options="There's no such area. Areas are added in Settings."
    form-problem={if not @typed.is_blank() { not_picked }}
    on.search={@typed = value}
    on.change={on.choose(value.map(it => copy it.value))}
    ...
  />
}
