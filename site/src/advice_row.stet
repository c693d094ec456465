// One task on the reader's screen, with what to do about it now.
import icons { Icon }
import ../../share/advice { Advice }
import ../../share/model { System }
import ../../share/outage { Outage }
import ./example_badges { TaskExampleBadge }
import ./workaround_parts { Needs, RuledOut, Steps }

pub table Standing | label: Str           | tone: Literal {
  first_choice     | "First choice"       | "success"
  fallback         | "Fallback"           | "warning"
  stopped          | "No workaround left" | "danger"
}

pub fn standing_of(advice: Advice) -> Standing {
  if advice.offered is none {
    :stopped
  } else if advice.skipped > 0 {
    :fallback
  } else {
    :first_choice
  }
}

pub view AdviceRow(systems: [System], outage: Outage, advice: Advice) {
  live standing = standing_of(advice)
  live workarounds = advice.task.details.workarounds

  <article class="advice {@standing.name}" aria-label={advice.task.details.title}>
    <header>
      <h3><a href="/tasks/{advice.task.id}">{advice.task.details.title}</a></h3>
      <p class="row">
        <span class="status {@standing.tone}">
          if @standing is :fallback {
            "Choice {advice.skipped + 1} of {@workarounds.size}"
          } else {
            {@standing.label}
          }
        </span>
        <TaskExampleBadge is_example={advice.task.is_example()}/>
      </p>
    </header>
    <div class="answer">
      if advice.offered is some(offered) {
        <div class="offered">
          <h4>{offered.title}</h4>
          <Steps workaround={offered}/>
          <Needs systems={systems} workaround={offered}/>
        </div>
      } else {
        <h4 class="danger">
          <Icon name={icons.octagon_alert}/>"Tell the person in charge of your area"
        </h4>
      }
      if advice.skipped > 0 {
        <ul class="skipped" aria-label="Ruled out">
          for workaround in @workarounds[..advice.skipped] {
            <RuledOut systems={systems} outage={outage} workaround={workaround}/>
          }
        </ul>
      }
    </div>
  </article>
}
