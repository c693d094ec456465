// A task as its editor writes it. In the binder, a workaround with no systems works in every
// outage. In a form its systems may just have been forgotten, so there the editor has to say that
// it has none.
import ./model { TaskDetails, Workaround, WorkaroundId, Workarounds }
import ./wording { Steps, Title }

pub data WrittenWorkaround {
  key id: WorkaroundId,
  title: Title,
  steps: Steps = "",
  needs: List<Text> = [],
  needs_no_system: Bool = false,
}
  where not needs.is_empty() or needs_no_system,
    "Pick the systems that it needs, or tick “Needs no system”.",
    not needs_no_system or needs.is_empty(), "Take its systems off, or untick “Needs no system”."

pub data WrittenTask { title: Title, workarounds: List<WrittenWorkaround> }

pub fn WrittenTask.new(details: TaskDetails) -> WrittenTask {
  claim says_the_same(result, details)

  workarounds = details.workarounds.map(it => WrittenWorkaround {
    id: it.id,
    title: it.title,
    steps: it.steps,
    needs: it.needs,
    needs_no_system: it.needs.is_empty(),
  })

  WrittenTask { title: details.title, workarounds }
}

// Returns none if there are too few or too many workarounds, or two have one id.
pub fn WrittenTask.details(self) -> TaskDetails? {
  claim if result is some(details) { says_the_same(self, details) }

  listed = @workarounds.map(it => Workaround {
    id: it.id,
    title: it.title,
    steps: it.steps,
    needs: it.needs,
  })

  TaskDetails { title: @title, workarounds: try Workarounds.of(listed) }
}

// Nothing differs between the two, and the binder's workarounds with no systems are just the ticked
// ones.
pub spec fn says_the_same(written: WrittenTask, details: TaskDetails) -> Bool {
  written.title == details.title
    and written.workarounds.size == details.workarounds.size
    and every at in 0..written.workarounds.size {
      WrittenWorkaround { id, title, steps, needs, needs_no_system } = written.workarounds[at]
      details.workarounds[at] == Workaround { id, title, steps, needs }
        and needs.is_empty() == needs_no_system
    }
}
