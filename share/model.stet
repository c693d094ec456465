// What's in the binder, as both the server and the page know it.
import ./wording { Name, Note }

pub table Kind   | label: Str {
  infrastructure | "Infrastructure"
  communications | "Communications"
  clinical       | "Clinical"
  operations     | "Operations"
}

// What technical staff record about a system. It fails if any system in `relies_on` does.
pub data SystemDetails { name: Name, kind: Kind, note: Note = "", relies_on: List<Text> = [] }

pub data System { key id: Text, details: SystemDetails }

pub data Department { key id: Text, name: Text, editor_names: List<Text> }

// Each list is in order of name.
pub data Binder { systems: List<System>, departments: List<Department> }
