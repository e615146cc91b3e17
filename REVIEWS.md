# Reviews

## 2027-01-09, at a1dac36
I read the server and the page, and tried them in scenes and as the built program in Chromium. That covered Clear against open forms, lost requests and a restart; two people on one form; odd amounts and pasted lines; links, matches and deletions; the staff's screens in Portuguese at 360 pixels; and 10,000 replies with 200 newcomers, also at the highest prices. I found no bug in Clear, in the plan's arithmetic or in who may read a reply, and each screen opened in under a second.

### Bugs, worst first
**1. A pasted list adds someone who is already listed with that name and number, so they're paid for twice.**
- *Input.* Fare costs R$50 per student, and the budget is R$220. Paste `Gil Souza`, with no number. Gil joins with (81) 99876-5432, ticks Fare, and is matched, so the list shows "Gil Souza, (81) 99876-5432". Paste `Gil Souza, (81) 99876-5432`, as when the school's list has gained its numbers. Press "Call the next student", and record Fare.
- *Right answer.* The line is skipped, and the plan pays R$50 for one student. NOTES.md says that two entries can't have the same name and number, that a pasted list skips those, and that nobody is counted twice. The Newcomers screen refuses such a pair, whether the number is the entry's own or its account's.
- *What it did.* It said "1 student was added", and showed two rows with the same name and number. The queue handed out the second. The plan then said "For 2 students", R$100, and its list had Gil twice, with no warning.
- If Gil has deleted his reply before the paste, the queue hands him out too, and the call's answers count. Nobody removed or changed his entry, so this isn't the limit that README.md gives for deletions.
- Editing another entry to that name and number is accepted as well.

**2. Once every obstacle is off the survey, some students can't see, change or delete their reply.**
- *Input.* A matched student ticks nothing, and writes "minha mãe está doente". The director takes every obstacle off, which is the only way to close the survey. The student opens "Your reply".
- *Right answer.* They see their words, and can delete them. NOTES.md has that among the rules that must always hold.
- *What it did.* It said "You can change it at any time", and then "The survey isn't open yet", with no answers and no button. The director still read the words on Replies. A call with no ticks likewise loses its answers and "Erase the answers" on the student's page.

**3. Changing the language on a mailed link's page makes a good link fail.**
- *Input.* Mail a student a link. Open it in a browser that's set to English, press "Português", type a password, and press "Definir a senha".
- *Right answer.* The password is set. The link is unused and minutes old, and NOTES.md lets the reader choose the language.
- *What it did.* It said "Este link já foi usado ou venceu" (this link has been used or has expired). Opening the same link again, without changing the language, worked, but nothing tells the student to try that.

**4. The queue puts a student who was called days ago ahead of those who never were.**
- *Input.* Gil and Hugo both have numbers. Vera presses "Call the next student", gets Gil, and saves his answers. Three days later she erases them, and he shows as "Try again". She presses "Call the next student".
- *Right answer.* Hugo. NOTES.md puts anyone who hasn't been called first, and keeps a student for a volunteer for only 20 minutes.
- *What it did.* It gave her Gil. The director, pressing in her place, got Hugo.

### For the owner to decide
I tried each of these. README.md or NOTES.md names the first five, and some are settled there, but each could hurt someone.
- **A student's own "nenhum" can't be cleared** (the open question in NOTES.md). That includes words that a volunteer typed, once the student follows a link and saves the form as it stands, which the page asks them to do.
- **A volunteer can pose as a student.** One who mailed Davi's link to themselves could delete his call in his name, and undoing the match didn't bring it back. A link to a mistyped address gives a stranger the same power, and shows them the call. Mailing a link also tells a volunteer whether an address has an account.
- **One person can get two entries, with no warning.** Pasting `Bia de Lima, 3222-1000` beside "Bia Lima, 81 3222-1000" adds her again, and so does `Caio Reis` beside a Caio Reis who has a number. A newcomer with a nickname and a new number has no look-alike.
- **A deletion stays with the entry.** After a volunteer corrected the name of a student who had deleted their reply, pasting the old line put that student back in the queue.
- **An expired link locks its address out.** After eight days the student can't join with it, and "Forgot your password?" mails nothing. They're told to ask for a new invitation. If they had replied by phone, the list shows staff no sign of this.
- **A newcomer who deletes their reply before they're matched is still counted,** if a call was recorded for them. They're told that "the school's plans will no longer take you into account", and they leave the Newcomers screen, so staff never learn of it.
- **Cleared and deleted words stay on the disk.** They were still readable in the data folder after a restart, though no screen shows them. README.md's limits say that cleared words aren't kept.
- **Two questions go stale while they're open.** If a volunteer unticks everything during Clear's question, the director isn't told that the student will count under every plan. If a student deletes their reply during "Undo the match?", agreeing lifts that deletion without the usual warning.
- **A pasted line with no separator can save the wrong name or number.** `Gil Souza – (81) 99876-5432`, with a word processor's dash, saves the name "Gil Souza –", so his line with a comma adds him again. `Gil 99876-5432 2019` saves the year as part of the number.
