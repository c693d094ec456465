// Tells an editor what's lost of an unsaved task. If someone else has since changed a choice that
// it changed, `drafts.Autosave` puts none of it back, and only lists the text of the form's fields.
import drafts { Status, Summary }
import editing { Draft }
import form_state
import locale
import ../../share/model { System, TaskDetails, Workaround }
import ../../share/written_task { WrittenTask, WrittenWorkaround }
import ./lookup

// Sorts out the drafts of the form that has this id. `is_as_saved` says if it shows just what's
// saved.
pub helper earlier_drafts(form_id: Str, is_as_saved: Bool) {
  // This leaves out a draft that's waiting for Continue here, since that can still be put back.
  live here = drafts.all.filter(it => it.has_form and not it.can_continue)

  // A form that has no edits isn't showing any draft.
  live in_form: Summary? = if form_state.is_dirty(form_id) { shown_in_form(@here) } else { none }

  pub live lost = @here.filter(it => may_be_unsaved(it.status) and it.id != @in_form?.id)

  // Someone else has saved the very same changes, so none of them is unsaved.
  task drop_what_is_saved {
    run while is_as_saved and @in_form is some(it) and was_left_unsaved(it.status)

    drafts.discard(it)
  }
}

// Stet doesn't say which draft a form is showing, but it leaves that one's `unshown` empty. A lost
// draft's has its text, or its `ChangesInWords`. Only one from before that field was added can be
// empty too, and then the form's own is told apart by having been edited since.
fn shown_in_form(here: [Summary]) -> Summary? {
  here.filter(it => it.unshown.is_empty()).max_by(it => it.has_new_edits)
}

// The other statuses are for a draft that's being typed, sent or used in another tab, or that may
// have been saved.
fn was_left_unsaved(status: Status) -> Bool { status is :restored | :not_saved }

// A save that got no answer may have failed, so its draft is warned of too. But it's never dropped
// unasked, since that would take away Stet's notice that the editor has to check.
fn may_be_unsaved(status: Status) -> Bool { was_left_unsaved(status) or status is :may_be_saved }

// The list is at the form's foot, out of sight of someone who saves by pressing Enter.
pub view LostWarning() {
  <p class="alert warning" role="alert">
    "Some changes that you left unsaved couldn't be put back, since this task has changed. See the foot of the form, and check each choice's systems. Make them again before you save, or they're lost."
  </p>
}

// A field that nobody sees, which spells out the changes that no other field has as text. Autosave
// stores that with the draft, and lists it with the rest.
pub view ChangesInWords(systems: [System], saved: TaskDetails, edit draft: Draft<WrittenTask>) {
  live words = changes(systems, saved, @draft).join("\n")

  <textarea
    hidden
    aria-label="Systems and choices"
    form-part={edit @draft}
    value={@words}
  ></textarea>
}

// Each says how the draft differs from what's saved, which is true whichever of them has changed.
fn changes(systems: [System], saved: TaskDetails, draft: Draft<WrittenTask>) -> List<Text> {
  var lines = List<Text>()
  if draft.title.text().is_blank() { lines.push("The task's name cleared.") }
  for at, row in draft.workarounds {
    was: read Workaround? = saved.workarounds.first_where(it => it.id == row.id.text())

    // The form that lists this has the saved order, so a choice goes by its number there.
    place = saved.workarounds.find_where(it => it.id == row.id.text()) else at
    lines.append(changes_to_choice(systems, place + 1, was, row))
  }

  ids = draft.workarounds.map(row => Text(row.id.text()))
  saved_ids = saved.workarounds.map(it => Text(it.id))
  for it in saved.workarounds.filter(way => not ids.has(way.id)) {
    lines.push("“{it.title}” removed.")
  }

  if ids.filter(id => saved_ids.has(id)) != saved_ids.filter(id => ids.has(id)) {
    titles = draft.workarounds.map(row => "“{row.title.text()}”")
    lines.push("Choices moved into this order: {titles.join(", ")}.")
  }

  lines
}

// Returns a sentence for each. `was` is none for a new choice.
fn changes_to_choice(
  systems: [System],
  number: Int,
  was: read Workaround?,
  row: Draft<WrittenWorkaround>,
) -> List<Text> {
  var lines = List<Text>()
  choice = "{number}, “{row.title.text()}”"
  if was is none { lines.push("Choice {choice}, added.") }

  (had, has) = (was?.needs else [], row.needs.value() else [])
  picked = lookup.names_in_given_order(systems, has.filter(id => not had.has(id)))
  left_off = lookup.names_in_given_order(systems, had.filter(id => not has.has(id)))
  if not picked.is_empty() {
    lines.push("{locale.list(picked)} picked for choice {choice}.")
  }

  if not left_off.is_empty() {
    lines.push("{locale.list(left_off)} left off choice {choice}.")
  }

  if picked.is_empty() and left_off.is_empty() and had != has {
    lines.push("The same systems picked again for choice {choice}.")
  }

  is_ticked = row.needs_no_system.value() == true
  if is_ticked != (was is not none and had.is_empty()) {
    lines.push(
      "Needs no system {if is_ticked { "ticked" } else { "unticked" }} for choice {choice}."
    )
  }

  if was is some(it) {
    if row.title.text().is_blank() { lines.push("What to do cleared for choice {choice}.") }
    if row.steps.text().is_blank() and row.steps.text() != it.steps {
      lines.push("Steps cleared for choice {choice}.")
    }
  }

  lines
}
