// The dialogs in which technical staff add a system, or change one.
import editing { Draft }
import widgets/dialog
import widgets/toasts
import ../../share/model { Kind, System, SystemDetails }
import ../../src/systems
import ./clashes { SystemsClash, TextClash }
import ./layout { Field }
import ./pickers { SystemPicker }

pub view NewSystemDialog(others: [System], on.close) {
  var draft = Draft<SystemDetails>.blank()

  <dialog.AlertDialog aria-label="New system" on.close={on.close()}>
    <form
      edits={edit @draft}
      key={1}
      on.submit={
        _ = await Server.systems.add(form)
        toasts.show("The system has been added.", kind: :success)
        on.close()
      }
    >
      <h2>"New system"</h2>
      <SystemFields others={others} saved={none} draft={edit @draft}/>
      <footer>
        <button type="button" on.click={on.close()}>"Cancel"</button>
        <button class="primary">"Add system"</button>
      </footer>
    </form>
  </dialog.AlertDialog>
}

pub view EditSystemDialog(system: System, others: [System], on.close) {
  var draft = Draft.of(system.details)

  <dialog.AlertDialog aria-label="Edit a system" on.close={on.close()}>
    <form
      edits={edit @draft}
      key={system.id}
      on.submit={
        await Server.systems.update(system.id, form)
        on.close()
      }
    >
      <h2>"Edit a system"</h2>
      <SystemFields others={others} saved={system.details} draft={edit @draft}/>
      <footer>
        <button type="button" on.click={on.close()}>"Cancel"</button>
        <button class="primary">"Save"</button>
      </footer>
    </form>
  </dialog.AlertDialog>
}

view SystemFields(others: [System], saved: read SystemDetails?, edit draft: Draft<SystemDetails>) {
  <Field
    label="Name"
    placeholder="What people on the wards call it"
    value={edit @draft.name}
    required
    autofocus
  />
  <div>
    <label>
      "Group"
      <select value={edit @draft.kind} required>
        <option value="">"Choose one"</option>
        for kind in Kind.all key kind { <option value={kind.name}>{kind.label}</option> }
      </select>
    </label>
  </div>
  <SystemPicker
    label="Relies on"
    name="Relies on"
    hint="It counts as down whenever any one of these is."
    systems={others}
    chosen={edit @draft.relies_on}
  />
  if saved is some(it) {
    <SystemsClash
      field="relies_on"
      verb="relies on"
      systems={others}
      theirs={it.relies_on}
      mine={@draft.relies_on.value() else []}
    />
  }
  <div>
    <label>"Note" <textarea value={edit @draft.note}></textarea></label>
    if saved is some(it) { <TextClash field="note" noun="note" theirs={it.note}/> }
  </div>
}
