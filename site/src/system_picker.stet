// A field for choosing several systems by name.
import editing { Draft }
import page
import text_search
import widgets/combobox { MultiSelect, Option }
import ../../share/model { System }
import ./lookup

// `name` is what a screen reader calls the field, since a form may have several with one `label`.
pub view SystemPicker(
  label: Str,
  name: Str,
  hint: Str,
  systems: [System],
  edit chosen: Draft<List<Text>>,
) {
  var typed = ""
  var field_id = page.uuid()

  live chips = Set.of(@chosen.value() else [])
    .keys()
    .map(id => Option { value: id, label: lookup.system_name(systems, id) })
  live options = systems
    .filter(system => text_search.contains(system.details.name, @typed))
    .map(system => Option { value: system.id, label: system.details.name })

  // If this were ignored, the binder would think that something works without the system.
  live problem: Text? = if not @typed.is_blank() {
    "Pick this system from the list, or clear what you typed."
  } else {
    none
  }

  <div class="picker">
    <label for="systems-{@field_id}">{label}</label>
    <MultiSelect
      id="systems-{@field_id}"
      aria-label={name}
      placeholder="Add a system"
      form-part={edit @chosen}
      form-problem={@problem}
      chosen={@chips}
      options={@options}
      on.search={@typed = value}
      on.change={@chosen.set(value.map(option => option.value))}
    />
    <small class="muted">{hint}</small>
  </div>
}
