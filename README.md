# What Would Bring You Back

A night school in Recife asks its former students what keeps them away. This app runs that survey, and finds the affordable changes that would remove *every* obstacle for the most people. It's written in Stet, and its page is in Portuguese and English.

- **Students** tick their obstacles, and can change or delete their reply.
- **Volunteers** are handed the next student to call, record the answers, and match people who reply online to the school's list, so that nobody counts twice.
- **The director** prices up to ten obstacles and sets a budget. They see the best plan, what one more change would add, what other budgets would do, and who to call back.

NOTES.md has the rules, and the questions that the brief leaves open.

## Starting it

    ADMIN_EMAIL=you@example.com ADMIN_PASSWORD=… stet run --watch

Open http://127.0.0.1:8081, and sign in with those as the director. The first screen lists what to do next. The mail for joining and for invitations is printed in the terminal. The server also starts with no settings, but then has no director. `stet run --watch` and the tests need Node 22.15 or later.

    stet prove --thorough
    stet test --thorough --scripts

## What's proved
For any replies, costs and budget that the planner is given (src/planner.stet):
- It counts a student exactly when the plan removes every obstacle they ticked, and they wrote in no other.
- Its plan fits the budget, and no affordable combination frees more students, or as many for less.
- Its count and its cost for a plan with one more change are right.

For every mutation (src/state.stet):
- Only a student can enter, change or delete their own reply.
- Only staff record a call, and never for an entry whose matched account has a reply. Only the director can change such an entry.
- Only the director changes the obstacles, their costs or the budget, or removes a student from the list.
- The survey never grows past ten obstacles.

Only three functions can look inside a saved reply (src/access.stet). The student's opens only a reply of their own account or its matched entry, and the one that opens them all refuses everyone but a director.

## What's only tested
- Gathering the replies and costs that go into the planner, and every figure and list that's made from its answer. That includes the table of other budgets, and ties between plans of equal cost.
- That no response gives a student's answers to another student, that a volunteer can't read what a student entered, and that only the director sees costs.
- Matching, the call queue, mailed links and accounts, with stale screens, people acting at once, lost replies and restarts.

## Limits
- The app takes staff's word for who is who. Someone who is listed twice, under different names or numbers, can count twice, and a volunteer could mail a student's link to themselves and reply in their name. The director can undo a match, or remove an entry.
- A director can demote or disable any other director.
- The Portuguese hasn't been read by anyone at the school.

## Finding your way
src/ is the server. Start at state.stet, which has the data and its rules, and then access.stet and planner.stet. site/src/ is the page, which starts at app.stet, and share/ has what both use. Each file of the page keeps its words in a `Say` table. After changing one, run `stet build`, and translate site/tmp/pt-BR.missing.json into site/catalogs/pt-BR.json.

The page uses Stet's look, data tables, dialogs, toasts, menus, combobox and icons. It leaves the tabs widget, since each section has an address of its own, and MultiSelect, since a student should see every obstacle without typing. The obstacles and the plan's changes are short lists, and not data tables. Stet has no chart part, so the windows and the bars are CSS.

## Putting it online
Stet's pages are experimental, and `stet doc KNOWN.pages` lists their known bugs.

For a hosting service, run `stet release --verify --target x86_64-linux-gnu` and then `stet deploy docker`, which adds a Dockerfile and out/backup. Ship everything in out/, and give it these settings. `stet doc DEPLOY BACKUPS` has the rest.
- HOST=0.0.0.0 serves other machines, and PORT is 8080 by default. HOSTS lists the names that people call it by, separated by commas, such as notes.example.com or a router's nas.lan or nas.fritz.box. The server refuses any other, apart from an address or a local name such as localhost.
- STET_BEHIND_PROXY=https says that a proxy in front of it handles TLS. With no proxy, as on a local network, set it to `none`. Passwords and cookies then travel unencrypted.
- DATA is the folder that it saves in, which has to be on a disk that lasts. After the first start, set DATA_THERE=1, so that it won't start empty if that disk is missing. Back it up with `out/backup --from FOLDER --to NEW_FOLDER`, and never with cp.
- ADMIN_EMAIL and ADMIN_PASSWORD add a director. Use an address that's yours, since its mail can reset the password. If no director can sign in, a new address adds another.
- SMTP is the mail relay's HOST:PORT, and SMTP_LOGIN is user:password@HOST if it needs a login. MAIL_FROM is the sender's address, and SITE_URL is where a mail's links lead.
