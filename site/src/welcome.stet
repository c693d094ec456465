// What's shown in place of the binder until it has a task.
import icons { Icon }
import widgets/dialog
import ../../share/model { Binder }
import ../../src/example
import ./readiness { ReadinessLine }
import ./source

pub view Welcome(contents: Binder) {
  live is_untouched = contents.systems.is_empty() and contents.departments.is_empty()

  <main class="flow narrow">
    <hgroup>
      <h1>"The binder has no tasks yet"</h1>
      <p>"Once it does, you can tick what's down here, and see what to do instead."</p>
      <ReadinessLine/>
    </hgroup>
    <ol class="list">
      <Stage
        is_done={not contents.departments.is_empty()}
        title="An admin adds the departments"
        detail="Each has its own editors."
      />
      <Stage
        is_done={not contents.systems.is_empty()}
        title="Technical staff record the systems"
        detail="They also say which rely on which."
      />
      <Stage
        is_done={false}
        title="Editors list their routine tasks"
        detail="Each has workarounds, in order of preference."
      />
    </ol>
    if @is_untouched and source.me.is_admin {
      <div class="card stack">
        <h2>"Just looking?"</h2>
        <p class="muted">"Fill the binder with a made-up hospital, and try an outage or two."</p>
        <div>
          <button class="primary" on.click={await load_example()}>"Load the example"</button>
        </div>
      </div>
    }
  </main>
}

view Stage(is_done: Bool, title: Str, detail: Str) {
  <li>
    if is_done {
      <Icon name={icons.circle_check} class="success" aria-label="Done"/>
    } else {
      <Icon name={icons.circle_dashed} class="muted"/>
    }
    <div>{title} <small>{detail}</small></div>
  </li>
}

fn load_example() {
  detail = "Its tasks are made up, and so are its systems and the links between them. Everyone will see them, labeled as examples, until they're changed or removed. You'll be an editor of each department. When you've finished with it, press Remove the example, under Departments."
  if await dialog.confirm("Load the example?", detail, accept: "Load it") {
    await Server.example.load()
  }
}
