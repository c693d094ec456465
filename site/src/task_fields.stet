// The fields of a task, for both a new one and one that's being changed.
import editing { Draft }
import icons { Icon }
import locale
import page
import extra/sortable { Sortable }
import ../../share/model { System, Workaround, WorkaroundId, max_workarounds }
import ../../share/review
import ../../share/written_task { WrittenTask, WrittenWorkaround }
import ./clashes { ChoicesClash, SystemsClash, TextClash, TickClash }
import ./layout { Field }
import ./pickers { SystemPicker }
import ./weak_points { WeakPoints }

pub fn add_workaround(edit draft: Draft<WrittenTask>, id: Str) {
  draft.workarounds.add().id.set(WorkaroundId.of(id) else panic("a UUID is short enough"))
}

// The workarounds as far as they've been written.
fn written_so_far(draft: Draft<WrittenTask>) -> List<Workaround> {
  draft.workarounds.map(row => Workaround {
    id: row.id.value() else "",
    title: row.title.value() else "Untitled workaround",
    needs: row.needs.value() else [],
  })
}

fn has_systems(row: Draft<WrittenWorkaround>) -> Bool { not (row.needs.value() else []).is_empty() }

// Names the choices that have neither a system nor the tick.
fn undecided_choices(draft: Draft<WrittenTask>) -> List<Text> {
  var names = List<Text>()
  for at, row in draft.workarounds {
    if not has_systems(row) and row.needs_no_system.value() != true {
      names.push("choice {at + 1}")
    }
  }

  names
}

// `saved` has the workarounds that the binder has for this task now.
pub view TaskFields(systems: [System], saved: [Workaround], edit draft: Draft<WrittenTask>) {
  live workarounds = written_so_far(@draft)

  fn move(from: Size, to: Size) {
    row = @draft.workarounds.remove(from)
    @draft.workarounds.insert(to, row)
  }

  <Field label="Task" placeholder="Such as: Reach a porter" value={edit @draft.title} required/>
  <hgroup>
    <h2>"Workarounds"</h2>
    <p>"Put the best one first. Drag a handle, or press it and use the arrow keys, to reorder."</p>
  </hgroup>
  <Sortable
    items={@workarounds}
    id={it => Text(it.id)}
    name={it => Text(it.title)}
    label="Workarounds"
    by_handle_only={true}
    class="workaround-cards"
    on.move={move(value.from.index, value.to.index)}
  >
    view row(workaround) {
      if @workarounds.find_where(it => it.id == workaround.id) is some(at) {
        <WorkaroundFields
          systems={systems}
          saved={saved.first_where(it => it.id == workaround.id)}
          number={at + 1}
          may_remove={@workarounds.size > 1}
          draft={edit @draft.workarounds[at]}
          on.remove={_ = @draft.workarounds.remove(at)}
        />
      }
    }
  </Sortable>
  <ChoicesClash systems={systems} theirs={saved} mine={@workarounds}/>
  <div>
    <button
      type="button"
      disabled={@workarounds.size >= max_workarounds}
      on.click={add_workaround(edit @draft, page.uuid())}
    >
      <Icon name={icons.plus}/>
      "Add a workaround"
    </button>
  </div>
}

view WorkaroundFields(
  systems: [System],
  saved: read Workaround?,
  number: Int,
  may_remove: Bool,
  edit draft: Draft<WrittenWorkaround>,
  on.remove,
) {
  live path = "workarounds.{number - 1}"

  <div class="workaround-fields">
    <div class="row">
      <h3>"Choice {number}"</h3>
      if may_remove {
        <button
          type="button"
          class="ghost icon small end"
          aria-label="Remove choice {number}"
          on.click={on.remove()}
        >
          <Icon name={icons.trash_2}/>
        </button>
      }
    </div>
    <Field
      label="What to do"
      aria-label="What to do for choice {number}"
      value={edit @draft.title}
      required
    />
    <div>
      <label>
        "Steps"
        <textarea aria-label="Steps for choice {number}" value={edit @draft.steps}></textarea>
        <small>"Write one on each line, and they're numbered for you."</small>
      </label>
      if saved is some(it) {
        <TextClash field="{@path}.steps" noun="steps" theirs={it.steps}/>
      }
    </div>
    <SystemPicker
      label="Systems it needs"
      name="Systems it needs for choice {number}"
      hint="Add only those that it uses directly. The binder knows what they rely on."
      systems={systems}
      chosen={edit @draft.needs}
    />
    if saved is some(it) {
      <SystemsClash
        field="{@path}.needs"
        verb="needs"
        systems={systems}
        theirs={it.needs}
        mine={@draft.needs.value() else []}
      />
    }
    // A refusal is shown at the box. The key takes that away if it's the systems that are put
    // right.
    <div key={has_systems(@draft)}>
      <label>
        <input
          type="checkbox"
          aria-label="Needs no system for choice {number}"
          checked={edit @draft.needs_no_system}
        />
        "Needs no system"
      </label>
      if saved is some(it) {
        <TickClash field="{@path}.needs_no_system" is_ticked={it.needs.is_empty()}/>
      }
    </div>
  </div>
}

// Reviews the task as it's typed, so that its editor can close a gap before saving.
pub view EditorNotes(systems: [System], draft: Draft<WrittenTask>) {
  live failures = review.single_failures(systems)
  live workarounds = written_so_far(draft)
  live weak_points = review.weak_points(@failures, @workarounds)
  live undecided = undecided_choices(draft)

  <aside>
    <section>
      <h2>"Weak points"</h2>
      if not @undecided.is_empty() {
        <p class="status warning">
          "Not known until you say what's needed for {locale.list(@undecided)}."
        </p>
      } else if @weak_points.is_empty() {
        <p class="status success">"None, if every system that's needed is listed."</p>
      } else {
        <p class="muted">
          "Any one of these would defeat every workaround. Is there a way that does without it?"
        </p>
        <WeakPoints systems={systems} workarounds={@workarounds} weak_points={@weak_points}/>
      }
    </section>
    <section>
      <h2>"No patient information"</h2>
      <p class="muted">
        "Everyone in the hospital can read and print this. Never put a patient's name, number or date of birth in it, even as an example."
      </p>
    </section>
  </aside>
}
