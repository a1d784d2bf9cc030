// Where a planner says which clock the mine's weeks go by.
import calls
import text_search
import widgets/combobox { Option }
import ../../src/time_zone

pub view TimeZoneForm(current: Text) {
  var search = ""
  live decision = calls.deciding_on(current)
  live names = Server.time_zone.names()
  live matches = (@names else []).filter(name => text_search.contains(label_of(name), @search))

  <section>
    <h2>"Time zone"</h2>
    <p class="muted">
      "A new week begins when Sunday ends in " <strong>{label_of(current)}</strong> "."
    </p>
    <form
      class="inline-form short-form"
      on.submit={await Server.time_zone.set(@decision.seen, form)}
    >
      <div>
        <label>
          "Nearest city"
          <combobox.SearchableSelect
            name="name"
            aria-label="Nearest city"
            placeholder="Such as Anchorage or Iqaluit"
            options={@matches.map(name => Option { value: name, label: label_of(name) })}
            on.search={@search = value}
          />
        </label>
      </div>
      <button>"Set the time zone"</button>
    </form>
  </section>
}

fn label_of(name: Str) -> Text { name.replace("_", " ") }
