# Notes

## Open questions
None. The owner has accepted that the copy and the screen for patient details have limits, which README.md gives.

## Rules that must always hold
1. For every task, a reader is offered the first workaround that needs no system that is down, directly or through any number of others. They're only told that none is left when that is true.
2. The review lists a task under a system exactly when that system's failure alone would defeat all of the task's workarounds.
3. One reader's ticks never affect what anyone else sees, and a session's ending never by itself loses them.
4. Only an editor of a department adds, changes, confirms or removes its tasks. That goes for admins too.
5. Only technical staff and admins change the systems. Only admins manage people and departments, choose the editors, and load or remove the example.
6. A system can't be removed while a workaround needs it or another system relies on it, so nothing is made to look safer than it is.
7. The binder holds no patient information, as far as its screen and its warning can see to that.
8. Nobody reads the binder without having been invited and signed in. Only admins see email addresses, and a copy holds no account's address.
9. Nobody overwrites, removes or vouches for a change that they haven't been shown, or loses a picked system without being told. Disabling or enabling someone and withdrawing an invitation are the exceptions, and don't check what the admin saw.
10. The form never saves a workaround as needing no system unless its editor says so, or it was already saved that way.
11. A copy is always one whole binder, as the server once had it, and rules 1 and 2 hold for it. With no server, a binder is never shown without its time, and never looks newer than it is, on screen or on paper.
12. Nobody is shown another account's copy, or a copy after signing out.
13. Removing the example never removes or alters a department, or a task or system that isn't labeled Example. It's a single change, so nobody ever finds it partway through.
14. No new name differs from another only by case, spaces that are repeated, unusual or at its ends, or invisible characters. That goes for systems, departments, and the tasks of one department.

## Other rules that a user would notice

### People
- Everyone who is signed in may read all of the binder, and someone in any role may be an editor. An admin can demote or disable any admin but themselves.
- A session also ends when its account signs in on a 21st browser.
- Inviting someone again before they've accepted sends a new link. It's refused unless the name and role are the ones that they have.
- Disabling someone, or withdrawing their invitation, takes them off every department, and enabling them doesn't put them back. A disabled person can't be made an editor.

### Ticks
- Ticks belong to one account in one browser, whose tabs share them. They last until they're cleared or erased. If a session ends without a sign-out, they're hidden until that account signs in there again.
- A tick on a removed system doesn't count, though one on an example system counts again if the example is loaded again. The age that's shown is that of the oldest tick that counts, and is "just now" for its first minute.
- A workaround that the ticks rule out is struck through, with the reason and without its steps. The review, the task form and the paper copy ignore ticks.
- When no workaround is left, the reader is told to go to the person in charge of their area. An editor can't word that, since it might then need a system that nobody has recorded.

### With no server
- On any screen, the copy follows a change within ten seconds, and a tab that has fallen behind never puts back an older one. A failed update leaves the last whole copy, and a copy never crowds out the ticks.
- Once a browser has heard that its session ended, however that happened, its copy is locked until that account signs in again.
- If the server hasn't answered two seconds after the page opens, the copy is shown, within ten seconds in all. With no copy, the page points to the ward's paper copy.
- A binder that's opened from the copy offers no change and queues none. The task forms, People, Departments and Change password say that they need the server, and an unsaved task waits.
- A binder that's already open keeps its buttons and its open forms. A waiting save doesn't stop its links, though a dialog can't be closed in the first 30 seconds of its save.
- Within a minute of losing the server or of waking, a tab shows the newer of its own binder and the copy. Within a minute of the server's return, it shows the current one. It keeps its ticks, screen and search through both.
- Meanwhile every screen and printout says "Offline copy, as of" the time when that binder was last known to be current, which is at most five minutes early. That can't be dismissed, and adds "over a week old" after seven days. A paper copy is always dated by that time.
- If the server doesn't answer within a second and a half, Sign out first warns that the binder can't be opened again until it's back, and can be canceled. Going ahead erases the copy all the same.

### Editing
- A system fails if any one that it relies on fails, so a pair that back each other up are listed as one system. Systems may rely on each other in a circle, and then they fail together.
- A task has from 1 to 20 workarounds. A department can only be removed once it has no tasks. The binder's size has no limit.
- Each workaround has either some systems or a tick in Needs no system, and never both. Neither changes the other, and until a choice has one, the form's Weak points names that choice.
- A name is saved as it was typed. A twin that an earlier release saved blocks nothing, but can't be renamed to another spelling of that name.
- The screen for patient details allows for up to four letters before the digits, as in "MRN: AB123456". It looks on the next line if a label stands alone or ends in a colon.
- Saving a task, or pressing Still correct, marks it as checked by that editor, and its earlier versions are gone. After 365 days it's labeled as due for a check, and is still offered. Still correct is disabled while the editor's ticks hide any of its steps.
- Above each Keep mine, the form shows what the other person saved: the whole text, or the systems or editors by name, with those that Keep mine would take off or add. If a choice was removed or both moved some, it lists the saved choices in order, with the steps and systems of any that the form lacks.
- An unsaved task is kept on its editor's device until they save it or cancel, someone else saves the very same changes, or nobody has opened it for six months. A system that was typed but not picked isn't kept.
- If someone else has since changed or removed a choice that an unsaved task changed, none of it may be put back. The form then warns at its top, and lists the lost changes at its foot until Save or Cancel. For a task that an early release left unsaved, that list has only the text.

### The example
- It only loads into a binder that has no systems and no departments, and makes that admin an editor of each of its departments.
- A task is labeled Example until an editor saves or confirms it. A system is labeled, wherever it's listed, picked or ticked, until someone saves it, even unchanged. One that an early release loaded has no label. A label changes no answer.
- Remove the example is offered while anything is labeled. It asks first, saying how many tasks and systems will go, and what stays and why, and then says how many went. If less can go by then, the rest still goes. If nothing is labeled by then, or anything would go that the question didn't count, nothing changes and the admin is told.
