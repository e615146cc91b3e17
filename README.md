# What Would Bring You Back

A night school in Recife asks its former students what keeps them away. This app runs that survey, and finds the affordable changes that would remove *every* obstacle for the most people. It's written in Stet, and its page is in Portuguese and English.

- **Students** tick their obstacles, and can change or delete their reply.
- **Volunteers** are handed the next student to call, record the answers, and match people who reply online to the school's list, so that nobody counts twice.
- **The director** prices up to ten obstacles, each with a fixed cost and a cost per group of students, and sets a budget. They see the best plan, whom each of its changes pays for, what one more change would add, what other budgets would do, and who to call back. On Replies, they can clear words from a call that aren't an obstacle, such as "nenhum".

NOTES.md has the rules.

## Starting it

    ADMIN_EMAIL=you@example.com ADMIN_PASSWORD=… stet run --watch

Open http://127.0.0.1:8081, and sign in with those as the director. The first screen lists what to do next. The mail for joining and for invitations is printed in the terminal. The server also starts with no settings, but then has no director. `stet run --watch` and the tests need Node 22.15 or later, the tests of a phone's layout and of the search on Newcomers need Chromium, and the scripts in test/ need Python 3.9.

    stet prove --thorough
    stet test --thorough --scripts

## What's proved
**What the director is told,** for any saved replies, costs and budget (src/plan.stet, src/head_counts.stet and src/results.stet):
- Each entry on the list that has a reply is counted once, with the student's own reply in place of a call's. Nobody else is counted.
- A student counts as able to return exactly when the plan removes every obstacle they ticked, and their reply has no written-in words.
- Each change in the plan pays for exactly the students who ticked its obstacle and whom the plan frees. It costs its saved fixed cost, plus its saved cost per group for the fewest groups that hold them. The total is the sum of the changes shown.
- The plan only has obstacles that are on the survey and priced, each once. It fits the budget, and no affordable choice of those frees more students, or as many for less. Any other tie is broken as NOTES.md says.
- "What one more change would add" lists each priced change that the plan leaves out, once, in the order that NOTES.md gives. Each has the right number of extra students, the whole rise in the total, and the right extra money. None lowers the count or the total, and any that frees more students goes over the budget.
- The table of other budgets starts at zero, and each row is the best plan for every budget from its own cost to just below the next row's.
- A head count's list comes from that same plan, and has exactly the students who were paid for. It's empty for a change that isn't in the plan.
- The list of who to call back comes from that same plan, and has as many students as the plan says. What's still in each student's way is right too, and so is each obstacle's count of ticks.
- If an entry's number is marked wrong and its account has one, both of those lists give the account's.
- A director always gets the plan, a head count's list and the replies, and nobody else does. Only a director gets the list of costs, or of accounts.

**What's saved:** a reply that's accepted has just the ticks and the words that were sent, apart from spaces at the ends. An obstacle's two costs, its group size and the budget are saved as they were sent.

**A student's reply** (src/my_reply.stet) is always sent to them, whatever is on the survey. From a form that's up to date, they can always delete it, and can always change it. They can start one exactly when the survey has an obstacle. That the page draws the form is only tested, and so is a volunteer's changing or erasing a call.

**Clearing words** (src/written_in.stet) is accepted exactly when three things hold: a director asks, the reply that counts for the student was taken by phone, and the request quotes its current words. That reply loses its words, and keeps its ticks, its date, who took it down and what it was asked about. No other reply, and nothing else in the school's data, changes. That the page sends the words that the director saw is only tested.

**Whatever anyone changes** (src/rules.stet):
- Nobody but the student can enter, change or delete their own reply.
- When a matched student deletes their reply, or the call that was recorded for them, their entry is left with no call, and is marked with a *deletion*. Deleting before they're matched does neither, so their call still counts.
- While a deletion stands, nothing counts for that entry, nobody records a call or notes an outcome for it, and the queue doesn't hand it out. It ends exactly when the student replies again, or the director undoes the match or removes the entry.
- Only staff note an outcome, and undoing a match leaves it as they noted it.
- Only staff record a call, and never for an entry whose matched account has a reply. Only the director can change such an entry.
- Only the director changes the obstacles, their costs and group sizes or the budget, or removes a student from the list, whose calls go with them.
- Only the director undoes a match, apart from one to an unused link, which another link or a newcomer can replace. That the link was unused is checked as it runs (see below).
- No entry is given the same name and number as another, whether that number is the entry's own or its account's (src/twins.stet). Two that an earlier release saved like that can stay so. What counts as the same name or number is only tested, and so is that nothing else is refused.
- No account is matched to a second entry, and making or undoing a match never changes the name or number that's saved for an entry.
- A refusal or a wrong number that staff noted is never replaced by "On a call" or "Link sent". It's only cleared if the student is removed, or the wrong number's digits change. A volunteer can still note another outcome.
- No obstacle is deleted, and the survey never grows past ten.

**Adding a newcomer** (src/newcomers.stet) is refused unless the request names every entry that looks like them. That the page names just those it asked about is only tested, and so is picking out a first and last name, or a number's last eight digits. Pasting a list and editing an entry don't ask about look-alikes.

**Who can read a reply** (src/access.stet and src/privacy.stet):
- There are only three ways to open one. A student gets their own, or else the call on the entry that they're matched to. A volunteer gets only the call of the entry that they ask for, and nothing once that student has replied. Only a director gets all the replies that count.
- A student's reply screen gets the same data, whatever anyone else has entered or said in a call.
- The list of students and a student's page give away nothing of what any student entered. Nor does trying to record or erase a call, or to clear its words. Staff can tell from those only that the student has replied, or has deleted their reply.

**Where the proofs stop:**
- They're about entries and accounts, and not people. Someone who has two entries can be counted and paid for twice, and a deletion covers only one of them. Whoever follows a student's link is taken for that student, and can read or delete their call.
- They end at what the server sends, so they don't cover the page.
- Only a student's own reply, and the director's plan, head counts, replies, budget, list of costs and Clear, are proved never to refuse a valid request. For the rest, such as recording a call, that's only tested.
- They don't cover the disk. Answers that were deleted or cleared can still be in the data folder's files.
- They're about requests that finish, and trust Stet's store, its sign-in and its checks for stale screens.

## What's checked as it runs
- A change is refused if it takes an entry from an account that still exists, unless the director made it. Stet refuses to delete a link's account once it has a password.
- A new release won't start on saved rows that have over ten obstacles on the survey, an account with two entries, a reply under the wrong owner, or a deletion on an entry that has answers or no account.

## What's only tested
- The screens, including each student's status, a newcomer's look-alikes, and the page's own sums of who is one change away, or more.
- Which words have a Clear button, what it asks, and that the screen catches up after a refusal.
- That Obstacles and Replies fit a phone that's 360 pixels wide, in Portuguese, with the longest names, words and prices.
- Each price in words, the limits on costs and group sizes, and the decimal comma in an amount's field.
- The plan's warnings: unpriced obstacles, unmatched replies, and replies that are older than an obstacle.
- That no other response gives away a reply, and that none gives a cost, a group size or the budget to anyone but a director (src/access.tests).
- Reading a pasted list, the number that's shown for an entry that has none of its own, and the number that the other screens give in place of a wrong one.
- The search on Newcomers.
- That a student who opens a staff screen lands on their reply, and that refusals for lack of permission are translated.
- Matching, the call queue, mailed links and accounts, with stale screens, lost replies and restarts. The search for requests that break a rule can't read mail, so only scenes follow a link.
- That valid replies, calls and matches are accepted. src/model.tests takes generated steps on the server and on a plain model, and compares what each role is shown, and whom the queue hands out.
- People acting at once. With `--thorough`, each race is run over a hundred times, in orders that vary.
- That the staff's screens stay quick with 10,000 students and 200 newcomers (test/large_school.py times their queries, adding a newcomer, and pasting the list again), and that the plan and clearing words each take under a second with 10,000 replies.
- That costs which an earlier release saved open as fixed costs (test/lump_sums.py), and that two saved entries with the same name and number open, and can be corrected or removed (test/saved_twins.py).

## Limits
- A plan pays for everyone it frees, and the app never picks among them. So one new reply can put the plan over the budget, and another then takes its place. Even a free change may be left out, if those it frees need passes that the budget can't cover.
- The director can't clear words that a student entered or saved themselves, so those keep the student out of every plan until they take them out.
- Cleared words aren't kept, and the reply doesn't show that it had any. To put them back, record them again.
- A deletion belongs to the entry, and not to the person. If the director removes that entry, or a volunteer changes its name or number, pasting the school's list again adds a new entry for the student, which can be called.
- A newcomer who is already listed under a different name, with a different number, isn't noticed, and can count twice. A pasted list only skips those with the same name and the same number.
- Two entries that an earlier release saved with the same name and number still count twice, and nothing points them out.
- The app takes staff's word for who is who. A volunteer can add a newcomer past the warning, and could mail a student's link to themselves and reply in their name. The director can undo a match, or remove an entry.
- A deletion that an earlier release saved is a plain refusal, which staff can override. Going back to that release is refused once this one has saved a deletion.
- Going back to a release that only had fixed costs is refused once a cost per group or a group size has been saved.
- A volunteer can find out whether an email address has an account, by mailing a student's link to it.
- A director can demote or disable any other director.
- A matched student whose account is disabled can't delete their reply, and it goes on counting.
- Stet's own messages about an amount, as when two directors change one at once, write it with a dot even in Portuguese.
- The Portuguese hasn't been read by anyone at the school.

## Finding your way
src/ is the server. Start at state.stet, which has the data, and then rules.stet, access.stet, prices.stet, best_choice.stet and planner.stet. site/src/ is the page, which starts at app.stet, and share/ has what both use. Each file of the page keeps its words in a `Say` table. After changing one, run `stet build`, and translate site/tmp/pt-BR.missing.json into site/catalogs/pt-BR.json.

The page uses Stet's look, data tables, dialogs, toasts, menus, combobox and icons. It leaves the tabs widget, since each section has an address of its own; MultiSelect, since a student should see every obstacle without typing; and SearchableSelect, since its list has no place to say that there are more. The obstacles and the plan's changes are short lists, and not data tables. Stet has no chart part, so the windows and the bars are CSS.

## Putting it online
Stet's pages are experimental, and `stet doc KNOWN.pages` lists their known bugs.

For a hosting service, run `stet release --verify --target x86_64-linux-gnu` and then `stet deploy docker`, which adds a Dockerfile and out/backup. Ship everything in out/, and give it these settings. `stet doc DEPLOY BACKUPS` has the rest.
- HOST=0.0.0.0 serves other machines, and PORT is 8080 by default. HOSTS lists the names that people call it by, separated by commas, such as notes.example.com or a router's nas.lan or nas.fritz.box. The server refuses any other, apart from an address or a local name such as localhost.
- STET_BEHIND_PROXY=https says that a proxy in front of it handles TLS. With no proxy, as on a local network, set it to `none`. Passwords and cookies then travel unencrypted.
- DATA is the folder that it saves in, which has to be on a disk that lasts. After the first start, set DATA_THERE=1, so that it won't start empty if that disk is missing. Back it up with `out/backup --from FOLDER --to NEW_FOLDER`, and never with cp.
- ADMIN_EMAIL and ADMIN_PASSWORD add a director. Use an address that's yours, since its mail can reset the password. If no director can sign in, a new address adds another.
- SMTP is the mail relay's HOST:PORT, and SMTP_LOGIN is user:password@HOST if it needs a login. MAIL_FROM is the sender's address, and SITE_URL is where a mail's links lead.
