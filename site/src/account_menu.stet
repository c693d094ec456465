// The menu at the end of the bar.
import avatar { Avatar }
import widgets/dialog
import widgets/menus
import ./server_check

pub view AccountMenu(name: Str) {
  var is_warning = false

  // Signing out erases the copy, and nobody can sign in for another without the server.
  action sign_out() {
    skip if running

    if await server_check.answers_promptly() { Server.sign_out("/") } else { @is_warning = true }
  }

  <menus.Menu class="ghost" aria-label="Account">
    view label() {
      <Avatar name={name}/>
      <span class="account-name">{name}</span>
    }
    <menus.MenuLink href="/account">"Change password"</menus.MenuLink>
    <menus.MenuItem on.click={sign_out()}>"Sign out"</menus.MenuItem>
  </menus.Menu>
  if @is_warning {
    <dialog.AlertDialog aria-label="Sign out with no server?" on.close={@is_warning = false}>
      <h2>"Sign out with no server?"</h2>
      <p>
        "This erases the offline copy and your ticks. The binder can't be opened again on this device until the server is back."
      </p>
      <footer>
        <button autofocus on.click={@is_warning = false}>"Cancel"</button>
        <button class="danger" on.click={Server.sign_out("/")}>"Sign out anyway"</button>
      </footer>
    </dialog.AlertDialog>
  }
}
