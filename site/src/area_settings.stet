// Where officers add, rename and remove work areas.
import calls
import editing { Draft }
import widgets/dialog
import ../../src/area { Area }
import ../../src/areas
import ./layout { Field }

pub view AreaSettings(all_areas: List<Area>) {
  <div class="card stack form-card areas">
    <hgroup>
      <h2>"Work areas"</h2>
      <p>"Such as Pit and Plant. A lesson can go to just the areas that need it."</p>
    </hgroup>
    if all_areas.is_empty() {
      <p class="empty">"There are no areas yet, so everyone gets every lesson."</p>
    } else {
      <ul class="list">
        for item in all_areas { <AreaRow item={item}/> }
      </ul>
    }
    <form
      on.submit={
        _ = await Server.areas.add(form)
        form.reset()
      }
    >
      <Field label="New area" name="name" autocomplete="off"/>
      <footer><button>"Add area"</button></footer>
    </form>
  </div>
}

view AreaRow(item: Area) {
  live decision = calls.deciding_on(item)
  var is_renaming = false

  <li>
    <div>{item.name}</div>
    <button class="ghost small" aria-label="Rename {item.name}" on.click={@is_renaming = true}>
      "Rename"
    </button>
    <button
      class="ghost small"
      aria-label="Remove {item.name}"
      on.click={
        if await dialog.confirm(
          "Remove “{item.name}”?",
          accept: "Remove it",
          is_destructive: true,
        ) {
          await Server.areas.remove(@decision.seen)
        }
      }
    >
      "Remove"
    </button>
    if @is_renaming {
      <RenameDialog item={item} on.close={@is_renaming = false}/>
    }
  </li>
}

view RenameDialog(item: Area, on.close) {
  var draft = Draft.of(item.name)

  <dialog.Dialog aria-label="Rename this area" on.close={on.close()}>
    <form
      edits={edit @draft}
      key={item.id}
      on.submit={
        await Server.areas.rename(item.id, form)
        await on.close()
      }
    >
      <h2>"Rename “{item.name}”"</h2>
      <Field label="Its name" value={edit @draft} autocomplete="off"/>
      <footer>
        <button type="button" on.click={on.close()}>"Cancel"</button>
        <button class="primary">"Rename it"</button>
      </footer>
    </form>
  </dialog.Dialog>
}
