# Notes

## Open questions
- **How far should "no patient information" go?** No program can tell a patient's name from a porter's. The binder has no field for a patient, warns whoever is writing, and refuses text that looks like a record number or a date of birth. The rest is up to its editors. It also refuses a phone number that directly follows a label, as in "hospital number 020 7946 0000". We left that, since it could as well be a patient's, and the editor can reword it.
- **May anyone sign up?** The review lists the hospital's weakest points, so we assumed not. An admin invites each person.
- **Does a system fail if any one thing that it relies on fails?** We assumed so, since that never offers too much. To record a pair that back each other up, such as mains power and a generator, list them as one system.

## Rules that must always hold
1. A workaround is never offered if it needs a system that is down, directly or through any number of other systems.
2. For every task, a reader is offered the first workaround that is still possible, and is only told that none is left when that is true.
3. The review lists a task under a system exactly when that system's failure alone would defeat all of the task's workarounds.
4. One reader's ticks never affect what anyone else sees.
5. Only an editor of a department adds, changes or removes its tasks. That goes for admins too.
6. Only technical staff and admins change the systems, and what each relies on.
7. Only admins manage people and departments, and choose the editors.
8. A system can't be removed while a workaround needs it or another system relies on it, so nothing is made to look safer than it is.
9. The binder holds no patient information. See the first question for how far that is enforced.
10. Nobody reads the binder without signing in, and only admins see email addresses.
11. Nobody overwrites, removes or vouches for a change that they haven't seen.

## Who may do what
| Person | May |
|-|-|
| Reader, which is everyone who is signed in | Read all of the binder and its review, tick what is down, and print a paper copy |
| Editor, who is anyone that a department lists | Also add, change, confirm and remove that department's tasks |
| Technical staff | Also add, change and remove systems |
| Admin | Also do what technical staff do, invite and disable people, give roles, manage departments, and load the example |

## Other rules that a user would notice
- Ticks belong to one account in one browser. Its tabs share them, and they last until they're cleared, that person signs out, or someone else signs in there. A session that has ended can lose them too. People who share an account and a browser share their ticks.
- A workaround that the ticks rule out is shown struck through, with the reason and without its steps. The review, the task editor and the paper copy ignore ticks.
- When no workaround is left, the reader is told to go to the person in charge of their area. An editor can't word that, since it might then need a system that nobody has recorded.
- A task has from 1 to 20 workarounds, and stays in the department that it was added to.
- Systems may rely on each other in a circle, and then they fail together. None may rely on itself.
- No two systems, no two departments and no two tasks of one department have the same name, ignoring case.
- Saving a task, or pressing Still correct, marks it as checked by that editor. After 365 days it's labeled as due for a check, and is still offered. Still correct is disabled while the editor's ticks hide any of its steps.
- Earlier versions of a task can't be seen or brought back.
- A department can only be removed once it has no tasks.
- A change of role is refused if another admin has changed that role since it was shown.
- Inviting someone again before they've accepted sends a new link. It's refused unless the name and role are the ones that they have.
- Disabling someone, or withdrawing their invitation, takes them off every department. A disabled person can't be made an editor, and enabling them doesn't put them back.
- The example only loads into a binder that has no systems and no departments. It makes that admin an editor of its departments, and each of its tasks is labeled Example until an editor saves or confirms it.
- An unsaved task is kept on its editor's device until they save it, cancel or sign out.
