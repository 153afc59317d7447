// The mine's settings.
import editing { Draft }
import text_search
import widgets/combobox
import widgets/toasts
import ../../src/areas
import ../../src/mine
import ./area_settings { AreaSettings }
import ./layout { Field, Shell }

view SettingsScreen() at "/settings" in Shell {
  live page = await Server.mine.settings()
  live all_areas = await Server.areas.list()
  var draft = Draft.of(@page.settings)

  <title>"Settings"</title>
  <h1>"Settings"</h1>
  <form
    class="card form-card"
    edits={edit @draft}
    key={1}
    on.submit={
      await Server.mine.save(form)
      toasts.show("The settings are saved.", kind: :success)
    }
  >
    <div>
      <Field label="Most lessons a day" inputmode="numeric" value={edit @draft.limit}/>
      <small class="muted">
        "Nobody's list is ever longer. A change applies from the next day."
      </small>
    </div>
    if @page.limit_today != @page.settings.limit {
      <p class="alert">
        "Today's limit is still {@page.limit_today}. It changes to {@page.settings.limit} tomorrow."
      </p>
    }
    <div>
      <ZoneField zone={edit @draft.zone} zones={@page.zones}/>
      <small class="muted">"Type a nearby city."</small>
    </div>
    <div>
      <label>
        "Each day begins at"
        <select value={edit @draft.start_hour}>
          for hour in 0..=12 { <option value="{hour}">"{hour.zero_pad(2)}:00"</option> }
        </select>
      </label>
      <small class="muted">
        "In the mine's zone. Earlier hours belong to the day before, so choose one when nobody is starting a shift."
      </small>
    </div>
    <footer><button class="primary">"Save"</button></footer>
  </form>
  <AreaSettings all_areas={@all_areas}/>
}

view ZoneField(edit zone: Draft<Text>, zones: List<Text>) {
  live typed = @zone.text().replace(" ", "_")

  <label>
    "The mine's time zone"
    <combobox.Combobox
      text={@zone.text()}
      options={zones.filter(name => text_search.contains(name, @typed))}
      no_options="No zone is named after that. Try a larger city."
      form-part={edit @zone}
      on.input={@zone.set(value)}
      on.pick={@zone.set(value)}
    >
      view row(name) { {name} }
    </combobox.Combobox>
  </label>
}
