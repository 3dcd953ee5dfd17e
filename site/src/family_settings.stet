// The forms that start a book, and that change its name and time zone.
import editing { Draft }
import locale
import router
import text_search
import widgets/combobox { Option }
import widgets/dialog
import ../../src/families { Book }
import ./layout { Field }

const zone_hint = "A birthday begins at midnight here."

fn zone_option(name: Str) -> Option { Option { value: name, label: name.replace("_", " ") } }

fn zones_matching(names: List<Text>?, search: Str) -> List<Option>? {
  (try names).map(name => zone_option(name)).filter(it => text_search.contains(it.label, search))
}

pub view StartForm() {
  var search = ""
  live zones = Server.families.zones()

  // allow(unchecked-edit): The time zone is only a suggestion, from this device.
  <form
    class="card"
    on.submit={
      id = await Server.families.start(form)
      router.push("/books/{id}")
    }
  >
    <h2>"Are you a parent? Start a rule book"</h2>
    <Field label="Family name" name="name" placeholder="The Okafors" required autocomplete="off"/>
    <div class="zone-field">
      <label for="zone">"Time zone"</label>
      <combobox.SearchableSelect
        id="zone"
        name="zone"
        options={zones_matching(@zones, @search)}
        initial={locale.zone_name().map(name => zone_option(name))}
        on.search={@search = value}
        required
      />
      <small>{zone_hint}</small>
    </div>
    <button class="primary">"Start the book"</button>
  </form>
}

pub view SettingsDialog(book: Book, on.close) {
  var draft = Draft.of(families.Settings { name: book.name, zone: book.zone })
  var search = ""
  live zones = Server.families.zones()

  <dialog.Dialog aria-label="Settings" on.close={on.close()}>
    <form
      edits={edit @draft}
      key={book.id}
      on.submit={
        await Server.families.change_settings(book.id, form)
        on.close()
      }
    >
      <h2>"Settings"</h2>
      <Field label="Family name" value={edit @draft.name} required autocomplete="off"/>
      <div class="zone-field">
        <label for="zone">"Time zone"</label>
        <combobox.SelectField
          id="zone"
          value={edit @draft.zone}
          options={zones_matching(@zones, @search)}
          saved={zone_option(book.zone)}
          on.search={@search = value}
          required
        />
        <small>{zone_hint}</small>
      </div>
      <footer>
        <button class="primary">"Save"</button>
        <button type="button" on.click={on.close()}>"Cancel"</button>
      </footer>
    </form>
  </dialog.Dialog>
}
