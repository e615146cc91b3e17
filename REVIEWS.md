# Reviews

## 2027-01-09, at a1dac36
I read the server and the page, and tried them in scenes and as the built program in Chromium. That covered Clear against open forms, lost requests and a restart; two people on one form; odd amounts and pasted lines; links, matches and deletions; the staff's screens in Portuguese at 360 pixels; and 10,000 replies with 200 newcomers, also at the highest prices. I found no bug in Clear, in the plan's arithmetic or in who may read a reply, and each screen opened in under a second.

### Bugs, worst first
**1. A pasted list adds someone who is already listed with that name and number, so they're paid for twice.**
- *Input.* Fare costs R$50 per student, and the budget is R$220. Paste `Gil Souza`, with no number. Gil joins with (81) 99876-5432, ticks Fare, and is matched, so the list shows "Gil Souza, (81) 99876-5432". Paste `Gil Souza, (81) 99876-5432`, as when the school's list has gained its numbers. Press "Call the next student", and record Fare.
- *Right answer.* The line is skipped, and the plan pays R$50 for one student. NOTES.md says that two entries can't have the same name and number, that a pasted list skips those, and that nobody is counted twice. The Newcomers screen refuses such a pair, whether the number is the entry's own or its account's.
- *What it did.* It said "1 student was added", and showed two rows with the same name and number. The queue handed out the second. The plan then said "For 2 students", R$100, and its list had Gil twice, with no warning.
- If Gil has deleted his reply before the paste, the queue hands him out too, and the call's answers count. Nobody removed or changed his entry, so this isn't the limit that README.md gives for deletions.
- Editing another entry to that name and number is accepted as well.

**2. Once every obstacle is off the survey, some students can't see, change or delete their reply.**
- *Input.* A matched student ticks nothing, and writes "minha mãe está doente". The director takes every obstacle off, which is the only way to close the survey. The student opens "Your reply".
- *Right answer.* They see their words, and can delete them. NOTES.md has that among the rules that must always hold.
- *What it did.* It said "You can change it at any time", and then "The survey isn't open yet", with no answers and no button. The director still read the words on Replies. A call with no ticks likewise loses its answers and "Erase the answers" on the student's page.

**3. Changing the language on a mailed link's page makes a good link fail.**
- *Input.* Mail a student a link. Open it in a browser that's set to English, press "Português", type a password, and press "Definir a senha".
- *Right answer.* The password is set. The link is unused and minutes old, and NOTES.md lets the reader choose the language.
- *What it did.* It said "Este link já foi usado ou venceu" (this link has been used or has expired). Opening the same link again, without changing the language, worked, but nothing tells the student to try that.

**4. The queue puts a student who was called days ago ahead of those who never were.**
- *Input.* Gil and Hugo both have numbers. Vera presses "Call the next student", gets Gil, and saves his answers. Three days later she erases them, and he shows as "Try again". She presses "Call the next student".
- *Right answer.* Hugo. NOTES.md puts anyone who hasn't been called first, and keeps a student for a volunteer for only 20 minutes.
- *What it did.* It gave her Gil. The director, pressing in her place, got Hugo.

### For the owner to decide
I tried each of these. README.md or NOTES.md names the first five, and some are settled there, but each could hurt someone.
- **A student's own "nenhum" can't be cleared** (the open question in NOTES.md). That includes words that a volunteer typed, once the student follows a link and saves the form as it stands, which the page asks them to do.
- **A volunteer can pose as a student.** One who mailed Davi's link to themselves could delete his call in his name, and undoing the match didn't bring it back. A link to a mistyped address gives a stranger the same power, and shows them the call. Mailing a link also tells a volunteer whether an address has an account.
- **One person can get two entries, with no warning.** Pasting `Bia de Lima, 3222-1000` beside "Bia Lima, 81 3222-1000" adds her again, and so does `Caio Reis` beside a Caio Reis who has a number. A newcomer with a nickname and a new number has no look-alike.
- **A deletion stays with the entry.** After a volunteer corrected the name of a student who had deleted their reply, pasting the old line put that student back in the queue.
- **An expired link locks its address out.** After eight days the student can't join with it, and "Forgot your password?" mails nothing. They're told to ask for a new invitation. If they had replied by phone, the list shows staff no sign of this.
- **A newcomer who deletes their reply before they're matched is still counted,** if a call was recorded for them. They're told that "the school's plans will no longer take you into account", and they leave the Newcomers screen, so staff never learn of it.
- **Cleared and deleted words stay on the disk.** They were still readable in the data folder after a restart, though no screen shows them. README.md's limits say that cleared words aren't kept.
- **Two questions go stale while they're open.** If a volunteer unticks everything during Clear's question, the director isn't told that the student will count under every plan. If a student deletes their reply during "Undo the match?", agreeing lifts that deletion without the usual warning.
- **A pasted line with no separator can save the wrong name or number.** `Gil Souza – (81) 99876-5432`, with a word processor's dash, saves the name "Gil Souza –", so his line with a comma adds him again. `Gil 99876-5432 2019` saves the year as part of the number.

## 2027-01-09, second review, at 2800a71
The code is as it was, so the four bugs above are still open. I looked where that review didn't, in scenes and as the built program in Chromium: joining, ended sessions and a shared computer; Back, reloads and late requests on open forms; searching, sorting, paging and printing; a student's screens at 320 pixels; two directors who demote each other; a mail relay that refuses, hangs or is down; and killing the server as it saves, starting a second one, and cutting its journal short. No saved reply was lost, and none reached someone who shouldn't read it. I couldn't try a backup, since this machine lacks the tool that `stet deploy docker` needs.

### Bugs, worst first
**1. The search on Newcomers says "No matches" for a student who is on the list, so she's paid for twice.**
- *Input.* Fare costs R$50 per student, and the budget is R$220. Paste `Maria da Conceição Souza, 3222-1002`, and record Fare for her. She then joins as "Maria Conceição", with (81) 99111-2222, and ticks Fare. On Newcomers, type `Maria Conceição` in "Search the list".
- *Right answer.* It offers her entry, as the same words do on Students. README.md's limits say that she has no look-alike, so this search is how staff find her there, "so that nobody is counted twice".
- *What it did.* It said "No matches", and so did `Maria Souza`. "Add to the list" then asked nothing, and the plan freed 2 for R$100.
- `Maria` alone offered 20 of a list's 30 Marias, with no sign that there were more.

**2. "Wrong number" is noted against a number that nobody rang, and the student is never handed out again.**
- *Input.* Vera presses "Call the next student", and rings Gil on 3222-1000. During the call, Vito corrects Gil's number to (81) 99876-5432. Vera, who has reached a stranger, presses "Wrong number".
- *Right answer.* The press is stopped, as other presses are when someone has changed what they're about, or Gil stays in the queue. NOTES.md skips a wrong number only "until its digits are corrected", and they have been.
- *What it did.* Her screen swapped the number with no notice, and took the press. Gil showed as "(81) 99876-5432, Wrong number". Once the others had been called, the queue said "There's nobody to call right now".

**3. "Not a former student" can lock a student out and leave their reply counted.**
- *Input.* The director presses it for the newcomer Caio, and is told "Their reply won't count". A volunteer matches Caio. The director presses "Disable" before the screen catches up, which takes up to two seconds.
- *Right answer.* It's refused, since he's no longer a newcomer. A few seconds later, the question closes by itself and nothing is disabled.
- *What it did.* It disabled his account and showed no message. His reply counted in the plan, and he could no longer get in to change or delete it.

**4. The Portuguese page refuses people in English.**
- *Input.* The Plan screen tells the director to send students "this site's address", and the address bar there ends in /plan. In a browser that's set to Portuguese, open that address and create an account.
- *Right answer.* Portuguese. NOTES.md says that the page follows the browser's language, and README.md's limits make no exception for this.
- *What it did.* The student's first screen was the heading "You don't have permission to do that.", above "Ir para o início". A volunteer gets the same English for mailing a link to an address that's been invited to the staff.

### For the owner to decide
I tried each of these. README.md or NOTES.md names the first five, and the review above doesn't list them.
- **The call-back list gives a number that's known to be wrong.** Gil was marked "Wrong number", then joined with his new one, and was matched. Replies and the head count's list gave the old number, with no mark. The new one was on none of the six staff screens where I looked for it.
- **One more reply can empty the plan.** With Fare at R$50 per student and R$220, four replies freed four. After a fifth, it said "0 of 5", and "Nothing that this budget can pay for would free anyone else".
- **"Make a director" takes one press, and asks nothing.** A student who was given it disabled the first director.
- **A matched student whose account is disabled can't delete their reply,** and it goes on counting.
- **A refusal is undone by one press.** "No answer" on the page of someone who had declined asked nothing, and three hours later the queue handed them out.
- **A link that the mail relay refuses still shows as "Link sent".** Only the server's log says otherwise, so the queue's three-day wait applies to a mail that never left.
- **Common names bury the right look-alike.** Among 30 Maria da Silvas, the one with the newcomer's name and number was 28th, and unmarked. "Same person" on the first asked nothing, and a volunteer can't undo it. With 10,000 such names and 200 newcomers, one had 271 look-alikes, and Newcomers took 1.6 seconds to open, or 6 with the processor slowed four times.
- **Newcomers doesn't say who is staff.** A volunteer who tried the survey was listed there, and "Not a former student" disabled the account that she works with.
- **Saving an old call again counts as asking about every new obstacle.** Pressing "Save the answers" with nothing changed took that reply out of the plan's warning, and put it under the name of whoever pressed.
- **After 20 minutes on a call, the first outcome is refused** because "this has changed", though only time has passed. A second press works.
