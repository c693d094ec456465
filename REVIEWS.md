# Reviews

## 2027-01-09, at 3e0ff05
This found two bugs. Each begins with the example freshly loaded, and was seen on the built server in real Chromium.

### Bugs
**1. Keep mine drops a system that someone else has added, and the form never shows it.**
- **Input:** Ada opens Edit on "Reach a porter", and adds Elevators to choice 3, which needs Two-way radios. Before she saves, someone else adds Wi-Fi to that choice, and saves. Ada presses Save, then Keep mine, then Save.
- **Right answer:** Ada is shown that Wi-Fi was added before she can overwrite that. NOTES.md's rule 11 is that nobody overwrites a change that they haven't seen. A clash in the steps does show it, as in "This changed to “Dial 77 theirs” while you were editing".
- **What it did:** The field said only "This changed while you were editing", with Keep mine and Use theirs. "Wi-Fi" was nowhere on her screen, and the only way to see it in the form is Use theirs, which throws away her own pick. The choice was saved as needing Two-way radios and Elevators. A reader who then ticked Hospital network, which takes Wi-Fi down, was offered "Radio the porters' lodge".
- **Also seen:** The two needn't overlap, since an unsaved task that's picked up later gets the same bare question. In Edit a system, one person made Two-way radios rely on Wi-Fi and another on Essential power, and Keep mine dropped Wi-Fi. In Edit a department, it dropped the editor whom the other admin had chosen. Neither dialog named the other's choice, though the screen behind a dialog does follow it. An editor who has removed a workaround that someone else has changed is told its title, but not what changed.

**2. A binder that's been left open with no server prints old contents under today's date.**
- **Input:** Rae leaves the binder open, as README.md tells a ward to, and her computer loses the server on 1 March. On 2 March a technician makes Red emergency phones rely on Hospital network. On 9 March, with no reload, she presses Paper copy and prints it. These dates are from a scene. The built server gave the same kind of page once it was stopped and the page's clock was moved on nine days.
- **Right answer:** The paper is dated 1 March, or says that it's out of date. NOTES.md says that an open binder says so while the server can't be reached, and the date is all that tells a ward which of two printouts is the newer. After a reload, the same contents print as "Paper copy of Mar 1, 2027" and "Offline copy, as of Mar 1, 2027, 9:00 AM, over a week old".
- **What it did:** It printed "Paper copy of Mar 9, 2027" with no warning, since the screen's notice isn't printed. "Call Imaging on the red phone" was only to be skipped if Red emergency phones is down. So it looks newer than a correct copy that was printed on 2 March.
- The ticket for the copy said that a binder that's already open "goes on as now". It didn't mention this date.

### For the owner to decide
Each of these was tried, and does what the documents say, but could hurt someone.
- **An open binder never says how old it is.** Nine days after losing its server it said only "This page couldn't be brought up to date", with no time and no "over a week old". After Dismiss, that didn't come back. A reloaded tab gives both the time and the warning.
- **One press of Still correct keeps made-up steps, with no label.** After pressing it on "Reach a porter" and removing the example, readers are still offered that task, which has the made-up pager 2050. Eight example systems stay for it, though the ticket says that every labeled one goes. The question names those systems, but not the task that keeps them. This is NOTES.md's first open question.
- **An admin who didn't load the example removes none of it.** They're asked to confirm that "0 tasks and 0 systems will go", are told why, and then get "Removed 0 tasks and 0 systems". This is the second open question.
- **A system that was typed but not picked is lost in a reload.** Save is refused while "Elevators" is left in the field. After a reload the steps come back, that word doesn't, and Save works, so the workaround doesn't need Elevators.
- **An old tick comes back.** A tick on Elevators counted again once the example had been removed and loaded again.

The owner has already accepted the limits of the screen for patient details. It saved "John Smith, bed 4, URN 4410298", "Hosp No 4410298" and a pasted table's second row. It refused "Ring NHS 111 or 999", and a step that ends in "DOB:" when the next is "2. Ring 5400".

### What else was tried, with no bug found
- The proved rules, against a model of my own, on 40 systems with a circle and odd names, and 60 tasks. That took in 80 ticks across two tabs, half of them from the copy, and the review and the paper copy.
- A stranger's calls, two admins who demote each other at once, inviting an address that has an account, and removing a task that changes during the question.
- Signing out with no server and then restarting the browser, a server that returns and goes again, a session that ends under an open dialog, and ticking when storage is full.
- Removing the example under an editor who is typing, and taking an editor off the department that they've chosen for a new task.
- Size. With 200 systems and 600 tasks, Review took 1 to 3 seconds, and the copy opened in under 3. With 600 and 2,000, a tick took 2 seconds and Review 10. It took 46 with 180 systems in a single chain, which no hospital would have.
