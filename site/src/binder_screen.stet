// The reader's screen. Nothing on it needs the server.
import icons { Icon }
import locale
import text_search
import widgets/dialog
import widgets/relative_time { RelativeTime }
import ../../share/advice { Advice, advise }
import ../../share/model { Binder }
import ../../share/outage { Outage }
import ./advice_row { AdviceRow, Standing, standing_of }
import ./department_filter { DepartmentFilter, is_shown }
import ./layout { Shell }
import ./lookup
import ./readiness { ReadinessLine }
import ./source
import ./tick_list { TickList }
import ./ticks
import ./welcome { Welcome }

view BinderScreen(edit department: Text = "") at "/" in Shell {
  live contents = source.contents

  <title>"Downtime Binder"</title>
  if @contents.tasks.is_empty() {
    <Welcome contents={@contents}/>
  } else {
    <Reader contents={@contents} department={edit @department}/>
  }
}

view Reader(contents: Binder, edit department: Text) {
  live ticked = ticks.among(contents.systems)
  live outage = Outage(contents.systems, @ticked)
  live all_advice = advise(contents.systems, @ticked, contents.tasks)
  var is_ticking = false

  <main class="reader">
    <aside class="wide-only">
      <TickList systems={contents.systems} ticked={@ticked} outage={@outage}/>
    </aside>
    <div class="stack">
      <header class="row">
        <hgroup>
          <h1>"What to do now"</h1>
          <ReadinessLine/>
        </hgroup>
        <a class="button ghost end" href="/paper?department={@department}">
          <Icon name={icons.printer}/>"Paper copy"
        </a>
      </header>
      <button class="primary narrow-only" on.click={@is_ticking = true}>
        <Icon name={icons.list_checks}/>
        "Tick what's down"
      </button>
      <Situation contents={contents} ticked={@ticked} outage={@outage}/>
      <AdviceList
        contents={contents}
        outage={@outage}
        all_advice={@all_advice}
        department={edit @department}
      />
    </div>
    if @is_ticking {
      <dialog.Sheet side={:bottom} aria-label="What's down?" on.close={@is_ticking = false}>
        <TickList systems={contents.systems} ticked={@ticked} outage={@outage}/>
        <button class="primary done" on.click={@is_ticking = false}>"Show the workarounds"</button>
      </dialog.Sheet>
    }
  </main>
}

// Sums up the ticks. It says how old they are, since they may be left from an earlier outage.
view Situation(contents: Binder, ticked: [Text], outage: Outage) {
  live others = contents.systems.count(system => outage.has(system.id)) - ticked.size

  <div class="situation" class.in-outage={not ticked.is_empty()}>
    <Icon name={if ticked.is_empty() { icons.circle_check } else { icons.unplug }}/>
    <p role="status">
      if ticked.is_empty() {
        <strong>"Nothing is ticked."</strong>
        " Tick what's down, and each task skips to a workaround that still works."
      } else {
        <strong>"Down: {locale.list(lookup.system_names(contents.systems, ticked))}."</strong>
        if @others > 0 {
          " That takes out {@others.with_noun("other system", "other systems")}."
        }
      }
    </p>
    if not ticked.is_empty() {
      if ticks.first_ticked(contents.systems) is some(at) {
        <small>"First ticked " <Age key={at} at={at}/></small>
      }
      <button class="small" on.click={ticks.clear()}>"Clear ticks"</button>
    }
  </div>
}

// By itself, RelativeTime would say "now" for the first minute.
view Age(at: Moment) {
  var is_recent = Clock.now() - at < 1m

  task grow_old {
    while Clock.now() - at < 1m { await sleep(1s) }
    @is_recent = false
  }

  if @is_recent { "just now" } else { <RelativeTime at={at} is_past={true}/> }
}

view AdviceList(contents: Binder, outage: Outage, all_advice: [Advice], edit department: Text) {
  var search = ""
  var standing: Standing? = none

  live found = all_advice.filter(advice => {
    is_shown(contents.departments, @department, advice.task) and matches(advice, @search)
  })

  live shown = @found.filter(advice => @standing is none or @standing == standing_of(advice))

  <div class="filters" data-never-store="">
    <input type="search" aria-label="Find a task" placeholder="Find a task" value={edit @search}/>
    <DepartmentFilter departments={contents.departments} chosen={edit @department}/>
    <div class="counts" role="group" aria-label="Show only">
      for it in Standing.all key it {
        <button
          aria-pressed={@standing == it}
          on.click={@standing = if @standing == it { none } else { it }}
        >
          <span class="status {it.tone}">{it.label}</span>
          " "
          <strong>"{@found.count(advice => standing_of(advice) == it)}"</strong>
        </button>
      }
    </div>
  </div>
  if @shown.is_empty() { <p class="empty">"No task matches."</p> }
  for it in contents.departments if @shown.any(advice => advice.task.department_id == it.id) {
    <section class="divider">
      <h2>{it.name}</h2>
      <div class="sheet">
        for advice in @shown if advice.task.department_id == it.id key advice.task.id {
          <AdviceRow systems={contents.systems} outage={outage} advice={advice}/>
        }
      </div>
    </section>
  }
}

// A task is found by the words in its own title and its workarounds', in any order.
fn matches(advice: Advice, search: Str) -> Bool {
  details = advice.task.details
  search.words().all(word => {
    text_search.contains(details.title, word)
      or details.workarounds.any(it => text_search.contains(it.title, word))
  })
}
