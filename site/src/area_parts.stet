// Showing and choosing work areas, on any of the officers' screens.
import text_search
import widgets/combobox { MultiSelect, Option }
import ../../src/area { Area, Audience }

// A withdrawn lesson, or a form that's been left open, can name an area that has been removed.
fn name_of(all_areas: [Area], id: Str) -> Text {
  all_areas.first_where(it => it.id == id)?.name else "Removed area"
}

pub fn names_of(all_areas: [Area], ids: [Text]) -> Text {
  ids.map(id => name_of(all_areas, id)).join(", ")
}

pub fn audience_text(all_areas: [Area], audience: Audience) -> Text {
  match audience {
    :everyone => "Everyone"
    :areas(ids) => names_of(all_areas, ids)
  }
}

// A removed area stays chosen until the officer takes it off, so that they decide what replaces it.
pub view AreaPicker(
  all_areas: List<Area>,
  ids: List<Text>,
  name: HtmlName? = none,
  on.choose: List<Text>,
  ...MultiSelect,
) {
  var typed = ""
  live found = all_areas.filter(it => text_search.contains(it.name, @typed))

  <label for="area-picker">"Work areas"</label>
  <MultiSelect
    id="area-picker"
    name={name}
    chosen={ids.map(id => Option { value: id, label: name_of(all_areas, id) })}
    options={@found.map(it => Option { value: it.id, label: it.name })}
    no_options="There's no such area. Areas are added in Settings."
    on.search={@typed = value}
    on.change={on.choose(value.map(it => copy it.value))}
    ...
  />
}
