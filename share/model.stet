// What's in the binder, as both the server and the page know it.
import json { Json }
import ./patient_details
import ./wording { Name, Note, Steps, Title }

pub table Kind   | label: Str {
  infrastructure | "Infrastructure"
  communications | "Communications"
  clinical       | "Clinical"
  operations     | "Operations"
}

// What technical staff record about a system. It fails if any system in `relies_on` does.
pub data SystemDetails { name: Name, kind: Kind, note: Note = "", relies_on: List<Text> = [] }

// This and a task's version name every field, so a new one won't compile until it's listed.
pub fn SystemDetails.is_fit_to_save(self) -> Bool {
  SystemDetails { name, note, kind: _, relies_on: _ } = self
  patient_details.is_fit_to_save(name) and patient_details.is_fit_to_save(note)
}

// `is_example` is for one that the example loaded and nobody has saved since. It changes no answer.
pub data System { key id: Text, details: SystemDetails, is_example: Bool = false }

pub data Department { key id: Text, name: Text, editor_names: List<Text> }

// The page makes up a workaround's id, by which a form tells it from the task's others.
pub type WorkaroundId = Text where it.size <= 64

// `steps` has one step on each line, and `needs` has the ids of the systems that it uses directly.
pub data Workaround {
  key id: WorkaroundId,
  title: Title,
  steps: Steps = "",
  needs: List<Text> = [],
}

pub const max_workarounds = 20

// The most preferred comes first.
pub type Workarounds = List<Workaround>
  where 1 <= it.size <= max_workarounds and has_distinct_ids(it), "List from 1 to 20 workarounds."

fn has_distinct_ids(workarounds: [Workaround]) -> Bool {
  workarounds.all(one => workarounds.count(other => other.id == one.id) == 1)
}

// What an editor writes about a task.
pub data TaskDetails { title: Title, workarounds: Workarounds }

pub fn TaskDetails.systems_needed(self) -> List<Text> {
  claim every it in @workarounds {
    every need in it.needs { result.has(need) }
  }

  @workarounds.flat_map(it => it.needs)
}

pub fn TaskDetails.is_fit_to_save(self) -> Bool {
  TaskDetails { title, workarounds } = self
  patient_details.is_fit_to_save(title) and workarounds.all(it => it.is_fit_to_save())
}

// An id is never shown, but a caller can put any text in it, and everyone is sent it.
fn Workaround.is_fit_to_save(self) -> Bool {
  Workaround { id, title, steps, needs: _ } = self
  patient_details.is_fit_to_save(id)
    and patient_details.is_fit_to_save(title)
    and patient_details.is_fit_to_save(steps)
}

// Who last saved a task or said that it was still right, and when.
pub data Check { name: Text, at: Moment }

pub data Task { key id: Text, department_id: Text, details: TaskDetails, checked: Check? }

// As with a system, this is for one that the example loaded. Saving or confirming a task checks it,
// so no other is unchecked.
pub fn Task.is_example(self) -> Bool { @checked is none }

// The systems and the departments are in order of name, and so are each department's tasks.
pub data Binder { systems: List<System>, departments: List<Department>, tasks: List<Task> }

// A browser stores all of this, as its offline copy.
pub Binder is Json
