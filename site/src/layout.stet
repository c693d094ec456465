// What the screens share.
import calls { CallError }
import drafts
import icons { Icon }
import router
import widgets/dialog
import widgets/floating
import widgets/toasts
import widgets/tooltips
import ./account_menu { AccountMenu }
import ./keeper { Keeper }
import ./offline_notice { OfflineNotice }
import ./sign_in { SignInAgain, SignInForm }
import ./source

// Goes around every screen.
pub view Layout(children: view()) {
  <title>"Downtime Binder"</title>
  if Server.session_ended { <SignInAgain/> }

  // An invisible screen keeps its typing and its scroll position.
  <div class.signed-out={Server.session_ended}>children()</div>

  // The last title wins, and the screen's may be private.
  if Server.session_ended { <title>"Sign in again"</title> }
}

// Goes around the screens that need an account.
pub view Shell(children: view()) in Layout {
  <source.Follow/>

  // The copy has no arm of its own, so a screen keeps its search as the server goes and comes back.
  match source.current {
    :binder(_) => <Frame>children()</Frame>
    :signed_out => <Refused error={calls.refusal(:signed_out)}/>
    :nothing => <NoCopy/>
    :waiting => {}
  }
}

view Frame(children: view()) {
  <Keeper/>
  <div class="shell">
    <header>
      <a class="brand" href="/"><Icon name={icons.book_open_check}/>"Downtime Binder"</a>
      <nav>
        <NavLink to="/" icon={icons.life_buoy} label="Binder"/>
        <NavLink to="/tasks" icon={icons.clipboard_list} label="Tasks"/>
        <NavLink to="/review" icon={icons.shield_alert} label="Review"/>
        <NavLink to="/systems" icon={icons.network} label="Systems"/>
        if source.has_admin_links {
          <NavLink to="/departments" icon={icons.building_2} label="Departments"/>
          <NavLink to="/people" icon={icons.users} label="People"/>
        }
      </nav>
      <div class="row"><AccountMenu name={source.me.name}/></div>
    </header>
    if source.contact.is_offline and source.as_of is some(it) { <OfflineNotice as_of={it}/> }
    children()

    // This would offer to discard an unsaved task, whose form is only waiting for the server.
    if source.contact.has_answered { <drafts.UnsavedDrafts/> }
    <toasts.ToastList/>
    // Below, a tip would cover the next system to tick.
    <tooltips.Tooltips placement={floating.Placement { side: :right, align: :center }}/>
    <dialog.ConfirmDialog/>
  </div>
}

view NavLink(to: Href, icon: icons.Drawing, label: Str) {
  live is_current = "/{router.segments().first() else ""}" == "{to}"

  <a href={to} aria-current={if @is_current { "page" }}>
    <Icon name={icon}/>{label}
  </a>
}

view NoCopy() {
  <main class="flow narrow">
    <h1>"The server can't be reached, and there's no copy to show"</h1>
    <p><strong>"Use your ward's paper copy, from the downtime box."</strong></p>
    <p class="muted">
      "This device only has a copy of the binder while someone is signed in on it. This page will keep trying the server."
    </p>
  </main>
}

// Goes around a screen that the copy can't stand in for.
pub view NeedsServer(name: Str, children: view()) {
  if source.contact.has_answered {
    children()
  } else {
    <title>{name}</title>
    <main class="flow narrow">
      <h1>"{name} needs the server"</h1>
      <p>"It will open here when the server is back."</p>
      <a href="/">"Go to the binder"</a>
    </main>
  }
}

// Takes the place of a screen whose query has failed.
pub view Refused(error: CallError) {
  <main class="flow narrow">
    // If a session has just ended, the layout is already offering a sign-in.
    if error.kind is :signed_out and not Server.session_ended {
      <SignInForm/>
    } else {
      <h1>{error.message}</h1>
      <a href="/">"Go to the binder"</a>
    }
  </main>
}

// Takes the place of a screen whose subject has been removed.
pub view Missing(message: Str, back: Href, label: Str) {
  <title>{message}</title>
  <main class="flow narrow">
    <h1>{message}</h1>
    <a href={back}>{label}</a>
  </main>
}

// An input and its label. If what's typed is refused, Stet puts the reason after the label, inside
// the div.
pub view Field(label: Str, ...input) {<div><label>{label} <input .../></label></div>}
