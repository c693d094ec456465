# Reviews
Each review describes the program as it was then. Bugs 1 to 4 have since been fixed, and so have the open binder that never gave its age and the tab that had slept.

## 2027-01-09, at 3e0ff05
This found two bugs. Each begins with the example freshly loaded, and was seen on the built server in real Chromium.

### Bugs
**1. Keep mine drops a system that someone else has added, and the form never shows it.**
- **Input:** Ada opens Edit on "Reach a porter", and adds Elevators to choice 3, which needs Two-way radios. Before she saves, someone else adds Wi-Fi to that choice, and saves. Ada presses Save, then Keep mine, then Save.
- **Right answer:** Ada is shown that Wi-Fi was added before she can overwrite that. NOTES.md's rule 11 is that nobody overwrites a change that they haven't seen. A clash in the steps does show it, as in "This changed to “Dial 77 theirs” while you were editing".
- **What it did:** The field said only "This changed while you were editing", with Keep mine and Use theirs. "Wi-Fi" was nowhere on her screen, and the only way to see it in the form is Use theirs, which throws away her own pick. The choice was saved as needing Two-way radios and Elevators. A reader who then ticked Hospital network, which takes Wi-Fi down, was offered "Radio the porters' lodge".
- **Also seen:** The two needn't overlap, since an unsaved task that's picked up later gets the same bare question. In Edit a system, one person made Two-way radios rely on Wi-Fi and another on Essential power, and Keep mine dropped Wi-Fi. In Edit a department, it dropped the editor whom the other admin had chosen. Neither dialog named the other's choice, though the screen behind a dialog does follow it. An editor who has removed a workaround that someone else has changed is told its title, but not what changed.

**2. A binder that's been left open with no server prints old contents under today's date.**
- **Input:** Rae leaves the binder open, as README.md tells a ward to, and her computer loses the server on 1 March. On 2 March a technician makes Red emergency phones rely on Hospital network. On 9 March, with no reload, she presses Paper copy and prints it. These dates are from a scene. The built server gave the same kind of page once it was stopped and the page's clock was moved on nine days.
- **Right answer:** The paper is dated 1 March, or says that it's out of date. NOTES.md says that an open binder says so while the server can't be reached, and the date is all that tells a ward which of two printouts is the newer. After a reload, the same contents print as "Paper copy of Mar 1, 2027" and "Offline copy, as of Mar 1, 2027, 9:00 AM, over a week old".
- **What it did:** It printed "Paper copy of Mar 9, 2027" with no warning, since the screen's notice isn't printed. "Call Imaging on the red phone" was only to be skipped if Red emergency phones is down. So it looks newer than a correct copy that was printed on 2 March.
- The ticket for the copy said that a binder that's already open "goes on as now". It didn't mention this date.

### For the owner to decide
Each of these was tried, and does what the documents say, but could hurt someone.
- **An open binder never says how old it is.** Nine days after losing its server it said only "This page couldn't be brought up to date", with no time and no "over a week old". After Dismiss, that didn't come back. A reloaded tab gives both the time and the warning.
- **One press of Still correct keeps made-up steps, with no label.** After pressing it on "Reach a porter" and removing the example, readers are still offered that task, which has the made-up pager 2050. Eight example systems stay for it, though the ticket says that every labeled one goes. The question names those systems, but not the task that keeps them. This is NOTES.md's first open question.
- **An admin who didn't load the example removes none of it.** They're asked to confirm that "0 tasks and 0 systems will go", are told why, and then get "Removed 0 tasks and 0 systems". This is the second open question.
- **A system that was typed but not picked is lost in a reload.** Save is refused while "Elevators" is left in the field. After a reload the steps come back, that word doesn't, and Save works, so the workaround doesn't need Elevators.
- **An old tick comes back.** A tick on Elevators counted again once the example had been removed and loaded again.

The owner has already accepted the limits of the screen for patient details. It saved "John Smith, bed 4, URN 4410298", "Hosp No 4410298" and a pasted table's second row. It refused "Ring NHS 111 or 999", and a step that ends in "DOB:" when the next is "2. Ring 5400".

### What else was tried, with no bug found
- The proved rules, against a model of my own, on 40 systems with a circle and odd names, and 60 tasks. That took in 80 ticks across two tabs, half of them from the copy, and the review and the paper copy.
- A stranger's calls, two admins who demote each other at once, inviting an address that has an account, and removing a task that changes during the question.
- Signing out with no server and then restarting the browser, a server that returns and goes again, a session that ends under an open dialog, and ticking when storage is full.
- Removing the example under an editor who is typing, and taking an editor off the department that they've chosen for a new task.
- Size. With 200 systems and 600 tasks, Review took 1 to 3 seconds, and the copy opened in under 3. With 600 and 2,000, a tick took 2 seconds and Review 10. It took 46 with 180 systems in a single chain, which no hospital would have.

## 2027-01-09, a second review, at ae31203
This looked where the first didn't, and found two more bugs, the second of them small. Bugs 1 and 2 are still there. Each of these begins with the example freshly loaded, and was seen on the built server in real Chromium.

### Bugs
**3. An unsaved task loses the systems that were picked, while its form says that it has been brought back.**
- **Input:** Ada opens Edit on "Reach a porter", picks Wi-Fi for choice 3, and goes to Binder without saving. Bo changes only the steps of choice 3, and saves. Ada opens Edit again, and presses Save.
- **Right answer:** Choice 3 has Bo's steps and needs Two-way radios and Wi-Fi, or else Ada is told that her pick is gone. NOTES.md says that an unsaved task is kept until its editor saves it or cancels, and only excepts a system that was typed but not picked. Both changes are kept if she stays in the form, or if Bo changes another choice.
- **What it did:** The form said "You typed this earlier, and it hasn't been saved", just as it does when her work is back. But "Wi-Fi" was nowhere on the screen. Save worked at the first press, and recorded her as the checker, with choice 3 needing only Two-way radios. A reader who then ticked Hospital network, which takes Wi-Fi down, was offered "Radio the porters' lodge". Even after that save, the form said that she had unsaved work.
- **Also seen:** It's the same if she left because the server had stopped. If she had swapped Needs no system for Elevators on the choice that Bo changed, the box came back ticked. If she had typed something too, none of her changes came back, even to choices that Bo hadn't touched. The form then said "These couldn't be put back" and quoted her text, but didn't mention the systems that she'd picked or a choice that she'd moved.

**4. A stray space makes a second system with the same name, and a reader can't tell them apart.**
- **Input:** Under New system, a technician adds `Desk  phones`, with two spaces. A reader ticks that one.
- **Right answer:** It's refused, as ` desk phones ` is. NOTES.md says that no two systems have the same name, and these two are drawn alike.
- **What it did:** The tick list had "Desk phones" twice. The reader's screen said "Down: Desk phones", and below that offered "Phone the nurse in charge", with "Needs Desk phones". The server also took a name that differed only by a no-break or zero-width space, as a pasted one might.

### For the owner to decide
Each of these was tried. None is clearly against the documents, but each could hurt someone.
- **A tab that has slept shows an older binder than the device's own copy.** While one tab was frozen, Red emergency phones came to rely on Hospital network, and another tab stored that. The server then stopped. With the network ticked, the first tab woke and offered "Call Imaging on the red phone". It soon said that it couldn't be brought up to date, but only a reload gave the right answer.
- **A proxy's sign-in page shuts a binder that's already open.** README.md only says that it can be shown in the copy's place. When a stand-in for the server answered with a redirect or a 401, the open binder was covered by "Your session has ended", though it hadn't. After the redirect it stayed so until the server was back, even once the stand-in had gone.
- **A server that starts with no data locks the copy of each browser that reaches it.** The browser takes its session to have ended, and then has "no copy to show". DATA_THERE=1 is meant to prevent such a start, so it matters more than README.md suggests.
- **Accepting an invitation at a ward's computer erases the ward's copy and ticks.** "Sign in with it" signs the ward out at once, and doesn't say that it will.
- **Save vouches for a change that came in before the editor began to type.** Ada opened Edit, and Bo then changed a pager number in choice 2. She changed choice 1 and saved, with no stop or notice, and the task was "Checked by" her. Still correct would have stopped her.
- **Search misses ordinary spellings.** "wifi" finds no system, and "xray" no task. Nor does "PACS" find Image archive, whose note says that it's known as that.

### What else was tried, with no bug found
- The task form: dragging, two people who reorder at once, changing a choice that someone else has removed, an unsaved task that meets a new choice, two tabs, and leaving while a save is slow, refused or lost. Also Back during a question or a dialog.
- Upgrading from 3d229e9 with ticks and an unsaved task, a new release under an open tab, and one whose server stops just after the page loads.
- A hidden tab, a sign-out while another tab is frozen, plain http, and a stand-in that answers 200, 403, 404 or 429. None of them spoiled a stored copy.
- Invitations that are repeated, in another case, or to someone who is then disabled. A mail relay that's down, a restart with mail waiting, and a refused address among good ones. Restarting with ADMIN_EMAIL set to someone who is disabled, demoted or only invited.
- A second server on the same data, which waits, and a data file that's cut short, which starts with what's left and says so in its log.
- Printing to PDF in dark mode with a task of several pages, quick and double ticks, ticking on a phone, and filtering by a department with a comma in its name.
- 19 more layouts of a patient's number or date of birth. Only "MRN:" above "- 4410298" was saved.
- With 200 systems and about 600 tasks, the map, the lists, the paper copy and a form of 20 choices each opened in under a second.

Backups and the Docker image weren't tried, nor any browser but Chromium.
