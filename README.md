# What Would Bring You Back

A night school in Recife asks its former students what keeps them away, such as the bus fare or child care. This app runs that survey, and finds the affordable changes that would remove *every* obstacle for the most people. It's written in Stet, and its page is in Portuguese and English.

- **Students** create an account and tick their obstacles. They can change or delete their reply.
- **Volunteers** call the students on the school's list and record their answers. They also match *newcomers*, who have replied online, to their entries on that list, so that nobody counts twice.
- **The director** prices up to ten obstacles, sets a budget and reads the plan. They can do a volunteer's work too.

NOTES.md has the rules in detail.

## From an empty server to a plan
You need Stet, and Node 22.15 or later. Start the server from this folder:

    ADMIN_EMAIL=director@example.com ADMIN_PASSWORD=a-long-password stet run --watch

1. Open http://127.0.0.1:8081/?lang=en, and sign in with that address and password. You're the director.

2. Go to **Obstacles**. For each of these rows, press **Add an obstacle**, fill in the fields and press **Save**.

   | What keeps students away | The change that removes it | Fixed cost in reais | Cost per group in reais | Students in a group |
   |-|-|-|-|-|
   | Bus fare | Bus passes | | 50 | |
   | Child care | A children's room | 200 | 100 | 2 |
   | Starting time | A later start | 120 | | |

3. Go to **Students**, press **Add students**, paste these lines and press **Save**.

       Ana Lima, (81) 99876-0001
       Bia Souza, (81) 99876-0002
       Caio Reis, (81) 99876-0003
       Davi Melo, (81) 99876-0004

4. Press **Call the next student**, and you're handed Ana. Tick her obstacles, press **Save the answers**, and do the same for the others.

   | Student | Ticks |
   |-|-|
   | Ana Lima | Bus fare |
   | Bia Souza | Bus fare, Starting time |
   | Caio Reis | Starting time |
   | Davi Melo | Bus fare, Child care |

5. Go to **Plan**, type 250 in **Budget in reais** and press **Set budget**.

The page now says "3 of 4 students could return", with these changes:

| Change | For | Price | Cost |
|-|-|-|-|
| Bus passes | 2 students | 2 × R$50 per student | R$100 |
| A later start | 2 students | R$120 fixed | R$120 |
| Total | | | R$220 |

Davi gets no pass, since child care would still keep him away. Under **What one more change would add**, a children's room frees him for R$350, which is R$300 for the room and R$50 for his pass. That needs R$320 more than the budget has. **What other budgets would do** shows that R$50 frees one student, R$220 frees three, and R$570 frees all four. **See who to call back** lists Ana, Bia and Caio, with their numbers.

To bring in volunteers, invite them from **Accounts**, in the menu at the top right. To let students reply by themselves, send them the site's address, and match them on **Newcomers**. On your own machine, the mail for both is printed in the terminal, and the data is saved in data/.

## What's proved
These hold for any request, on any saved data that the server will start with.

- **The plan is the best one.** It fits the budget, and no affordable choice of the priced obstacles on the survey frees more students, or as many for less.
- **Its figures are right.** Each entry that has a reply counts once, and a student's own reply takes the place of a call's. A student is freed exactly when all that they ticked is removed, and their reply has no written-in words. Each change is paid for just the freed students who ticked its obstacle, and the total is the sum of the changes. The figures for one more change and for other budgets follow the same rules, and the lists of who is paid for and who to call back agree with the plan.
- **What's accepted is saved as it was sent.** That covers a reply, apart from spaces around its words, an obstacle's costs and the budget.
- **A reply that a student entered is theirs.** Nobody else can change it, and from a form that's up to date they can always change or delete it. Once a matched student has deleted their reply, nothing counts for their entry and the queue skips it, until they reply again, or the director undoes the match or removes the entry.
- **Replies are private.** A student can open only their own, or the call that was recorded for their entry. A volunteer can open only a call, and not once that student has replied. Only a director gets them all, or the plan, the list of costs or the list of accounts.
- **Only the director** changes the obstacles or the budget, removes an entry, or undoes a match, though staff can replace a link that was never used. The director can also clear a call's written-in words, such as "nenhum". That takes out just the words that the request quotes, and changes nothing else.
- **The list stays sound.** No account gets a second entry, no change gives an entry the same name and number as another, and a newcomer is only added if the request names every entry that looks like them. src/rules.stet has the smaller rules that every change keeps.

The proofs are about entries and accounts, and not people. They end at what the server sends, so they don't cover the page or the files on the disk. They're about requests that finish, and trust Stet's store, its sign-in and its checks for stale screens.

That a replaced link was never used isn't proved, but is checked on every change. A new release also checks the saved rows, and won't start if they break one of the invariants in src/rules.stet.

## What's only tested
- Everything on the page is only tested, including the example above, the plan's warnings, the look-alikes and the search on Newcomers, and the layout on a phone.
- Reading a pasted list is only tested, and so is what makes two names or numbers the same, or alike.
- Accounts, mailed links and the order of the call queue are only tested, and so is that a valid call or match is accepted. src/model.tests takes generated steps on the server and on a plain model, and compares what each role is shown.
- src/access.tests looks for any other response that gives away a reply, a cost or the budget.
- Other tests have people act at once, lose requests and restart the server.
- The scripts in test/ open data that earlier releases saved, and time a school of 10,000 students and 200 newcomers. With ten obstacles and 10,000 replies, the plan has to take under a second.

These two commands check all of it, in about ten minutes. They also need Chromium, and Python 3.9 or later.

    stet prove --thorough
    stet test --thorough --scripts

## Limits
**The plan and the replies**
- A plan pays for everyone it frees, and never picks among them. So one new reply can replace the plan or empty it, and even a free change may be left out.
- The director can't clear words that a student entered or saved themselves, so those keep the student out of every plan until they take them out.
- Cleared words can't be brought back, and the reply doesn't show that it had any. Like deleted answers, they may still be in the data folder's files.
- A newcomer who deletes their reply before they're matched is told that they no longer count, but a call that was recorded for them still does.
- A matched student whose account is disabled can't delete their reply, and it goes on counting.
- Saving an old call again counts as asking about every newer obstacle, and puts it under the name of whoever saved it.
- A form with over 300 characters under "Something else" asks "Is nothing in the way?" before it says that they're too long.
- The questions that Clear and "Undo the match" ask can lack their warning, if the reply changes while they're open.

**The list and newcomers**
- Someone who is listed under two names, or with two numbers, can count twice, and there may be no warning.
- A deletion belongs to the entry, and not to the person. If that entry is removed, or its name or number is changed, pasting the school's list again adds one that can be called.
- A pasted line with no separator can save a word processor's dash as part of the name, or a year as part of the number.
- A common name can bury the right look-alike among many, which also slows Newcomers down. "Same person" asks nothing, and only the director can undo it.
- "Not a former student" can disable someone who was just matched, or a volunteer who tried the survey.

**Calls and links**
- "Wrong number" can land on a number that was just corrected.
- An erased call's student can go back to the same volunteer first, ahead of those who were never called.
- One press of "No answer" replaces a refusal, with no question, and puts that student back in the queue.
- After 20 minutes on a call, the first outcome is refused as if something had changed. A second press works.
- A link that the mail relay refused still shows as "Link sent".
- Changing the language breaks a mailed link's page, until it's opened again.

**Trust**
- The app takes staff's word for who is who. Whoever follows a student's link, even the volunteer who sent it, can read or delete their call and reply in their name, until the director undoes the match.
- A volunteer can find out whether an email address has an account, by mailing a link to it, as often as they like.
- "Make a director" asks nothing, and a director can demote or disable any other.

**Earlier releases and languages**
- Two entries that an earlier release saved with the same name and number count twice until staff correct or remove one, and nothing points them out.
- A cost that an earlier release saved is a fixed cost, and a deletion that one saved is a plain refusal, which staff can override. Going back to such a release is refused once a cost per group, a group size or a deletion has been saved.
- Stet's own messages about an amount write it with a dot, even in Portuguese. Nobody at the school has read the Portuguese.

## Finding your way
src/ is the server. state.stet has the data, rules.stet has the rules that every change follows, and access.stet says who may read a reply. twins.stet and look_alikes.stet decide whether someone is already listed. The plan goes from prices.stet and planner.stet, through best_choice.stet, to plan.stet. The tests are beside them, and share the helpers in src/helpers/.

site/src/ is the page, which starts at app.stet, and share/ has what both sides use. Each file of the page keeps its words in a `Say` table. After changing one, run `stet build`, and translate site/tmp/pt-BR.missing.json into site/catalogs/pt-BR.json.

The page uses Stet's look, data tables, dialogs, toasts, menus, combobox and icons. It leaves the tabs widget, since each section has an address of its own; MultiSelect, since a student should see every obstacle without typing; and SearchableSelect, since its list has no place to say that there are more. The obstacles and the plan's changes are short lists, and not data tables. Stet has no chart part, so the windows and the bars are CSS.

## Putting it online
Stet's pages are experimental, and `stet doc KNOWN.pages` lists their known bugs.

For a hosting service, run `stet release --verify --target x86_64-linux-gnu` and then `stet deploy docker`, which adds a Dockerfile and out/backup. Ship everything in out/, and give it these settings. `stet doc DEPLOY BACKUPS` has the rest.
- HOST=0.0.0.0 serves other machines, and PORT is 8080 by default. HOSTS lists the names that people call it by, separated by commas, such as notes.example.com or a router's nas.lan or nas.fritz.box. The server refuses any other, apart from an address or a local name such as localhost.
- STET_BEHIND_PROXY=https says that a proxy in front of it handles TLS. With no proxy, as on a local network, set it to `none`. Passwords and cookies then travel unencrypted.
- DATA is the folder that it saves in, which has to be on a disk that lasts. After the first start, set DATA_THERE=1, so that it won't start empty if that disk is missing. Back it up with `out/backup --from FOLDER --to NEW_FOLDER`, and never with cp.
- ADMIN_EMAIL and ADMIN_PASSWORD add a director. Use an address that's yours, since its mail can reset the password. If no director can sign in, a new address adds another.
- SMTP is the mail relay's HOST:PORT, and SMTP_LOGIN is user:password@HOST if it needs a login. MAIL_FROM is the sender's address, and SITE_URL is where a mail's links lead.
