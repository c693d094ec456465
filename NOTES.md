# Notes

## Open questions
None.

## Rules that must always hold
1. A workaround is never offered if it needs a system that is down, directly or through any number of other systems.
2. For every task, a reader is offered the first workaround that is still possible, and is only told that none is left when that is true.
3. The review lists a task under a system exactly when that system's failure alone would defeat all of the task's workarounds.
4. One reader's ticks never affect what anyone else sees.
5. Only an editor of a department adds, changes or removes its tasks. That goes for admins too.
6. Only technical staff and admins change the systems, and what each relies on.
7. Only admins manage people and departments, and choose the editors.
8. A system can't be removed while a workaround needs it or another system relies on it, so nothing is made to look safer than it is.
9. The binder holds no patient information, as far as its screen and its warning can see to that. README.md has their limits.
10. Nobody reads the binder without having signed in, and only admins see email addresses. A copy holds no account's address.
11. Nobody overwrites, removes or vouches for a change that they haven't been shown, or loses a picked system without being told.
12. The form never saves a workaround as needing no system unless its editor says so, or it was already saved that way.
13. A session's ending never by itself loses a reader's ticks, and nobody else sees them.
14. A copy is always one whole binder, as the server once had it, and is never shown without its time. Rules 1 to 3 hold for it too.
15. Nobody is shown another account's copy, or a copy after signing out.
16. Removing the example never removes or alters a department, or a task or system that isn't labeled Example.
17. Removing the example is a single change, so no reader, copy or restart ever finds it partway through.
18. A binder that has lost its server never looks newer than it is, on screen or on paper.
19. No new name differs from another only by case, repeated spaces or zero-width characters. That goes for systems, departments, and the tasks of one department.

## Who may do what
| Person | May |
|-|-|
| Reader, which is everyone who is signed in | Read all of the binder and its review, tick what is down, and print a paper copy |
| Editor, who is anyone that a department lists | Also add, change, confirm and remove that department's tasks |
| Technical staff | Also add, change and remove systems |
| Admin | Also do what technical staff do, invite and disable people, give roles, manage departments, and load and remove the example |

## Settled by the owner
- Browsers keep a copy of the binder. Until a browser hears that its session has ended or its account was disabled, its copy opens.
- It's enough that a copy lasts 347 days from the last sign-in. The other limits that README.md gives for it are accepted too.
- The screen for patient details, its labels and the warning to editors are enough. Text that's already saved stays visible.
- A session ends 30 days after signing in, or when its account signs in on a 21st browser.
- Nobody may sign up, so an admin invites each person. The binder's size therefore needs no limit.
- A system fails if any one that it relies on fails. To record a pair that back each other up, such as mains power and a generator, list them as one system.
- Inviting someone again before they've accepted sends a new link. It's refused unless the name and role are the ones that they have.
- Remove the example leaves a system that something of ours needs, with all that it relies on, and the tasks of a department that the admin doesn't edit.
- Enabling someone doesn't check what the admin saw, in spite of rule 11, and doesn't put them back on their departments.

## Other rules that a user would notice
- Ticks belong to one account in one browser. Its tabs share them, and they last until they're cleared, that person signs out, or someone else signs in there. If a session ends in any other way, even by a password reset, they're hidden until that account signs in there again. People who share an account and a browser share their ticks.
- A tick on a system that has been removed doesn't count. One on an example system counts again if the example is loaded again, unless the ticks were cleared meanwhile.
- The age that's shown beside the ticks is that of the oldest one that still counts, and is "just now" for its first minute.
- Within a minute of losing the server, an open binder says "Offline copy, as of" on every screen, as one that's opened from the copy does. That can't be dismissed, and goes within a minute of the server's return. Unlike the copy, it keeps its buttons and its open forms, with what's in them. A save that's waiting doesn't stop its links from working, though a dialog can't be closed in the first 30 seconds of its save.
- A tab that has no server shows the newer of its own binder and that account's copy, with that one's time, within a minute of waking. It keeps its ticks, screen and search.
- While someone is signed in and connected, on any screen, their browser keeps a copy of the whole binder, unasked. It follows a change within ten seconds, and a tab that has fallen behind never puts back an older one. A failed update leaves the last whole copy with its own time, and a copy never crowds out the ticks.
- If the server is unreachable, failing or silent as the page opens, the copy is shown within ten seconds. That covers the reader's screen, Tasks, Review, Systems, each task and system, and the paper copy, with the same ticks. With no copy, the page says so and points to the ward's paper copy.
- Each screen that's drawn from the copy, and a paper copy that's printed from it, says "Offline copy, as of" the time when this browser last knew it to be current. That's at most five minutes early, and never late. After seven days it adds "over a week old", as a warning and with no reload, and it still opens. A paper copy is always dated by that time, and not by the day that it's printed.
- A binder that's opened from the copy offers no change and queues none. The task forms, People, Departments and Change password say that they need the server, and an unsaved task waits.
- Within a minute of the server's return the current binder replaces the copy, with no reload, and the reader keeps their ticks, screen and search.
- A copy belongs to one account in one browser. Signing out erases it, even with no server, and so does another account's signing in. Once the browser has heard that the session ended, it doesn't open until that account signs in again.
- With no server, Sign out first warns that the binder can't be opened again until the server is back, and can be canceled. A server that takes over a second and a half to answer counts as gone for that.
- A server that takes over two seconds to answer as the page opens counts as silent, so the copy shows until it does.
- The connected reader's screen says "Ready for an outage on this device" only once a reload with no server would show the current binder. If the browser can't keep that, the screen says so instead.
- A workaround that the ticks rule out is shown struck through, with the reason and without its steps. The review, the task editor and the paper copy ignore ticks.
- When no workaround is left, the reader is told to go to the person in charge of their area. An editor can't word that, since it might then need a system that nobody has recorded.
- A task has from 1 to 20 workarounds, and stays in the department that it was added to.
- A task is only saved if each workaround has either some systems or a tick in Needs no system, and never both. Neither changes the other, and until a choice has one, the form's Weak points names that choice. A workaround that's saved with no systems counts as ticked.
- Above each Keep mine, the form shows what the other person saved there: the whole text, or the systems or editors by name, with those that Keep mine would take off or add. If one of them removed a choice that the other changed, or both moved some, it lists the saved choices in order, with the steps and systems of any that the form lacks.
- Systems may rely on each other in a circle, and then they fail together. None may rely on itself.
- In comparing names, any run of spaces of any kind counts as one, and spaces at the ends and invisible characters, such as a soft hyphen, don't count. A name is saved as it was typed. Twins that an earlier release saved stay, and block nothing, but neither can be renamed to another spelling of that name.
- Saving a task, or pressing Still correct, marks it as checked by that editor. After 365 days its own screen and the list of tasks label it as due for a check, and it's still offered. Still correct is disabled while the editor's ticks hide any of its steps.
- Earlier versions of a task can't be seen or brought back.
- A department can only be removed once it has no tasks.
- A change of role is refused if another admin has changed that role since it was shown.
- Disabling someone, or withdrawing their invitation, takes them off every department. A disabled person can't be made an editor.
- The example only loads into a binder that has no systems and no departments. It makes that admin an editor of its departments, and each of its tasks is labeled Example until an editor saves or confirms it.
- While any task or system is labeled Example, Departments offers admins Remove the example, which needs the server. It first asks, giving how many tasks and systems will go, and then says how many went. Departments and their editors stay. If nothing is labeled by then, it says so and changes nothing, or the question closes once the screen has heard.
- That removes all that's labeled, except the tasks of departments that the admin doesn't edit, and the systems that anything which stays still needs, however indirectly. The screen and the question say what stays, and why.
- If less can go than when the question was asked, the rest still goes. If anything would go that the question didn't count, as when the example has been loaded again, nothing does, and the admin is told to press again.
- Each system that the example loads is labeled Example in the list, on the map, on its own screen, and wherever it's picked or ticked. The label goes when technical staff or an admin save that system, even unchanged, and at no other time. It changes no answer, and a system that an earlier release loaded has none.
- An unsaved task is kept on its editor's device until they save it or cancel, or nobody has opened it for six months. A system that was typed but not picked isn't kept with it.
- If someone else has since changed or removed a choice that an unsaved task changed, none of it may be put back. The form then warns at its top, and lists at its foot the text, systems and ticks, and the choices that were added, removed or moved. Save or Cancel discards that list. For a task that an earlier release left unsaved, the list has only the text.
- An unsaved task is dropped once someone else has saved the very same changes.
