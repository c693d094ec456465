// Fields for choosing several things by name.
import editing { Draft }
import page
import text_search
import widgets/combobox { MultiSelect, Option }
import ../../share/model { System }
import ./example_badges { SystemExampleBadge }

// `name` is what a screen reader calls the field, since a form may have several with one `label`.
// `noun` says what kind of thing is picked. `badge` is drawn after each option's label.
pub view Picker(
  label: Str,
  name: Str,
  noun: Str,
  hint: Str,
  all: [Option],
  edit chosen: Draft<List<Text>>,
  badge: view(Option),
) {
  var typed = ""
  var field_id = page.uuid()

  live options = all.filter(option => text_search.contains(option.label, @typed))
  live chips = Set.of(@chosen.value() else []).keys().map(id => {
    all.first_where(option => option.value == id)
      else Option { value: id, label: "A removed {noun}" }
  })

  // If a half-typed system were ignored, the binder would think that something works without it.
  live problem: Text? = if not @typed.is_blank() {
    "Pick this {noun} from the list, or clear what you typed."
  } else {
    none
  }

  <div class="picker">
    <label for="picker-{@field_id}">{label}</label>
    <MultiSelect
      id="picker-{@field_id}"
      aria-label={name}
      placeholder="Add a {noun}"
      form-part={edit @chosen}
      form-problem={@problem}
      chosen={@chips}
      options={@options}
      on.search={@typed = value}
      on.change={@chosen.set(value.map(option => option.value))}
    >
      view row(option) { {option.label} badge(option) }
      view chip(option) { {option.label} badge(option) }
    </MultiSelect>
    <small class="muted">{hint}</small>
  </div>
}

pub view SystemPicker(
  label: Str,
  name: Str,
  hint: Str,
  systems: [System],
  edit chosen: Draft<List<Text>>,
) {
  live all = systems.map(system => Option { value: system.id, label: system.details.name })
  live examples = Set.of(systems.filter(system => system.is_example).map(system => system.id))

  <Picker label={label} name={name} noun="system" hint={hint} all={@all} chosen={edit @chosen}>
    view badge(option) {
      <SystemExampleBadge is_example={@examples.has(option.value)}/>
    }
  </Picker>
}
