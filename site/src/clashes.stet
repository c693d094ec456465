// What a form asks when someone else has saved a change to the part that's being edited. Stet's own
// question says nothing of what a list holds, and cuts a long text short. So these take its place,
// and show the saved version above Keep mine.
import locale
import notices { Notices }
import ../../share/model { System, Workaround }
import ./lookup
import ./workaround_parts { Needs, Steps }

// `field` is the part's path in the draft. Its other messages are left to Stet. If the part has no
// control of its own, Stet gives its question to a view that names no field.
view Clash(field: Str, question: Text? = none, has_control: Bool = true, children: view()) {
  <Notices class="field-error" field={if has_control { field } else { "" }}>
    view show(notice) {
      // A notice keeps the path that it began with, even if its row then moves.
      if (has_control or notice.field == field)
          and notice.choices.any(it => it.choice is :keep_mine) {
        <div class="clash">
          <p class="question">{question else notice.text}</p>
          children()
          <div class="row"><notices.Buttons notice={notice}/></div>
        </div>
      }
    }
  </Notices>
}

pub view TextClash(field: Str, noun: Str, theirs: Str) {
  <Clash field={field} question="This changed while you were editing.">
    <p>
      if theirs.is_blank() {
        "Their version has no {noun}."
      } else {
        "Their version says “{theirs}”"
      }
    </p>
  </Clash>
}

// `theirs` and `mine` are the names that are picked. `verb` leads up to those, or else to
// `nothing`.
pub view PicksClash(field: Str, verb: Str, nothing: Str, theirs: [Text], mine: [Text]) {
  live effects = [
    ("take off", theirs.filter(it => not mine.has(it))),
    ("add", mine.filter(it => not theirs.has(it))),
  ]
    .filter(((_, names)) => not names.is_empty())
    .map(((effect, names)) => "{effect} {locale.list(names)}")

  <Clash field={field}>
    <p>
      "Their version {verb} {if theirs.is_empty() { Text(nothing) } else { locale.list(theirs) }}."
      if not @effects.is_empty() { " Keep mine would {@effects.join(", and ")}." }
    </p>
  </Clash>
}

pub view SystemsClash(field: Str, verb: Str, systems: [System], theirs: [Text], mine: [Text]) {
  <PicksClash
    field={field}
    verb={verb}
    nothing="no system"
    theirs={lookup.names_in_given_order(systems, theirs)}
    mine={lookup.names_in_given_order(systems, mine)}
  />
}

pub view TickClash(field: Str, is_ticked: Bool) {
  <Clash field={field}>
    <p>"Their version has Needs no system {if is_ticked { "ticked" } else { "unticked" }}."</p>
  </Clash>
}

// This is for a choice that one has removed and the other has changed, or for two new orders.
pub view ChoicesClash(systems: [System], theirs: [Workaround], mine: [Workaround]) {
  <Clash field="workarounds" has_control={false}>
    <p>"Their version has these choices, in this order:"</p>
    <ol>
      for workaround in theirs {
        <li>
          <strong>{workaround.title}</strong>
          if not mine.any(it => it.id == workaround.id) {
            if workaround.steps.is_blank() { <p>"It has no steps."</p> }
            <Steps workaround={workaround}/>
            <Needs systems={systems} workaround={workaround}/>
          }
        </li>
      }
    </ol>
  </Clash>
}
