import editing { Draft }
import page
import text_search
import widgets/combobox { MultiSelect, Option }
import ../../share/catalog { Store }

// A form's field for any number of stores. `chosen` has their ids.
pub view StorePicker(label: Str, hint: Str, stores: [Store], edit chosen: Draft<List<Text>>) {
  var id = page.uuid()
  var search = ""
  live ids = @chosen.value() else []
  live options = stores.map(store => Option { value: store.id, label: store.name })

  <div class="stack picker" form-part={edit @chosen}>
    <label for="picker-{@id}">{label}</label>
    <MultiSelect
      id="picker-{@id}"
      chosen={@options.filter(option => @ids.has(option.value))}
      options={@options.filter(option => text_search.contains(option.label, @search))}
      no_options="No other stores"
      on.search={@search = value}
      on.change={@chosen.set(value.map(option => copy option.value))}
    />
    <small class="muted">{hint}</small>
  </div>
}
