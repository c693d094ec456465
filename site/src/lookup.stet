// Finds things in the binder by their ids.
import ../../share/model { Department, System }

pub fn system_name(systems: [System], id: Str) -> Text {
  systems.first_where(system => system.id == id)?.details.name else "A removed system"
}

// For a form's picks, or a chain. `system_names` won't do for those, since it loses their order,
// and leaves out a system that has been removed while a form still has it picked.
pub fn names_in_given_order(systems: [System], ids: [Text]) -> List<Text> {
  ids.map(id => system_name(systems, id))
}

// The names come in alphabetical order, and each just once.
pub fn system_names(systems: [System], ids: [Text]) -> List<Text> {
  // The paper copy's lists go through here, so a name that was dropped would send a ward astray.
  claim every name: Text {
    result.has(name) == (any it in systems { ids.has(it.id) and it.details.name == name })
  }

  systems.filter(system => ids.has(system.id)).map(system => Text(system.details.name))
}

pub fn department_name(departments: [Department], id: Str) -> Text {
  departments.first_where(department => department.id == id)?.name else "A removed department"
}
