stet 56 sha384:658c0ceddce032c2ec93ad0d6c2df790ca35b82e3f3ce2910de0543e517042ed50e513aa28f6096ac7d51be6bb79e9c1

// All that this program may access. If its code needs more, stet check says what to add.
limits src/main.stet
  may listen on ($HOST or 127.0.0.1):($PORT or 8080)
  may connect to $SMTP
  may read $BACKUP_SENT
  // `including` lets an operator link a subfolder to another disk, which they name in MORE_DATA.
  may edit ($DATA or data) including $MORE_DATA
  // No change is let off the proofs of the rules in src/state.stet.
  nobody may use saved_state.Tx.skip_proof

// The sites that the page may load from or send to. It checks each address against this as it runs (stet doc NEEDS, Pages).
limits site
  may connect to self
  nobody may use Http
  // A reader's ticks mustn't reach anyone else. So no file that reads them may also be among those
  // that save something on the server.
  only site/src/binder_screen, site/src/tick_list, site/src/task_screen may use site/src/ticks.stet
  only site/src/ticks may use storage.slot
  // stored_page only looks in the service worker's cache, but the browser has one port for all of that.
  only site/src/offline_copy, site/src/stored_page may use Storage.set_file
  only site/src/account_screen, site/src/departments_screen, site/src/example_card, site/src/people_screen, site/src/reset_screens, site/src/sign_in, site/src/system_dialogs, site/src/system_screen, site/src/task_buttons, site/src/task_form_screens, site/src/welcome may use Server.mutations

ui site/
shared share/  // Both the server and the page may import these files, so anyone can read them.
