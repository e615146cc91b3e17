# Notes

## Open questions
None.

## Rules that must always hold
### Who may see and do what
- A visitor can only join, sign in or reset a password.
- A student sees the survey and their own reply, and nobody else's. They can change or delete it.
- A volunteer also sees the list of former students, adds to it, records replies during calls, reads, corrects or erases replies that were taken by phone, and matches newcomers to the list.
- Only the director sees costs, group sizes, the budget, the plan, its head counts and their lists, and the accounts, and reads what other people entered themselves. A volunteer sees only that a student has replied, or has deleted their reply.
- Only the director changes the obstacles, their costs, their group sizes and the budget, undoes a match, or removes a student from the list. The one match that a volunteer can replace is to a mailed link that was never used.

### Replies
- Anyone can create an account and reply, but the reply counts only once staff have matched it to the school's list.
- Nobody but the student can change or delete a reply that they entered, so the director can't clear its words.
- A student who is signed in can always see and delete their reply, whatever is on the survey.
- Once a student has replied themselves, nobody can record a call's answers for them, and only the director can change their entry on the list.
- Only the director can use Clear, and it never clears words that the director wasn't shown.
- Clearing changes no tick, and nothing in anyone else's reply.
- While a student's deletion stands, no answers count for their entry, and the queue never hands it out, whatever staff do.
- A deletion belongs to the entry, and not to the person.
- Nobody is counted twice. An entry on the list has at most one account, an account has at most one entry, and a student's own reply takes the place of one from a call.
- Nothing that staff do makes two entries with the same name and number, whether that number is the entry's own or its account's.
- Nobody is added from the Newcomers screen past a look-alike that wasn't shown.

### Calls
- The queue never hands out a student who is marked as having declined, or as a wrong number.
- Undoing a match never lifts a refusal or a wrong number that staff noted.

### The plan
- The survey never has more than ten obstacles.
- A student counts as able to return only when every obstacle they ticked is removed.
- The plan pays for every student it frees and for nobody else, and its total is exactly the sum of the changes shown, to the centavo.
- The plan never costs more than the budget.
- No affordable combination frees more students than the plan does.
- Ties between plans go to the cheaper one.
- A head count's list has exactly the students who were paid for.

## Other rules
- Someone who ticks nothing counts as able to return under every plan, and the plan says how many they are.
- A student whose reply has any words under "Something else", even "nenhum", doesn't count as able to return. The app never judges words by itself.
- On Replies, words that were taken by phone have a Clear button. It asks first, naming the student and quoting the words, and if they ticked nothing, says that they'll count as able to return under every plan. Words that a student entered or saved themselves have no button, and Replies says that only the student can change them.
- Clearing takes the words out of that one reply for good, and the student then counts by their ticks alone. The reply keeps its ticks, its date, who took it down and which obstacles it was asked about. Words that are written later keep the student out again, even the same ones.
- Clearing is refused if the words have changed since the screen showed them, the reply is gone, or the student has since replied themselves, and the screen then catches up. A change to the ticks alone doesn't stop it.
- If two plans tie on students and on cost, the one with fewer changes wins, and then the one that does without the obstacle that was added last.
- An obstacle is never deleted. The director can take it off the survey and put it back. While it's off, no plan removes it, so those who ticked it don't count as able to return.
- While every obstacle is off the survey, nobody can start a reply. One that exists can still be read, changed and deleted by whoever could before.
- An obstacle has a fixed cost, a cost per group of students, and a group size from 1 to 1,000. A blank size is 1, which means "per student". With both costs blank it has no cost yet, and is in no plan. Otherwise a blank cost counts as zero, and two zeros mean that it's free. A cost that an earlier release saved is a fixed cost.
- A change's head count is the number of students who ticked its obstacle and whom the combination frees. The change costs its fixed cost, even for nobody, plus its cost per group for each group that the head count needs, rounded up. The plan and the other budgets go by those costs.
- A head count opens the list of its students, with their phone numbers. That follows the current plan, and is empty for a change that isn't in it.
- One more change costs the whole rise in the plan's total, including what the students whom it frees need from the plan's other changes. "Extra money needed" is how far the new total is over the budget, or zero. The largest gain comes first, then the smallest rise, and then the oldest obstacle.
- With ten obstacles and 10,000 replies, the plan takes under a second.
- Two entries have the same name if it only differs in case or accents, and the same number if its last eight digits are the same, or if neither has one of its own. A pasted list skips a line that would make such a pair, and adds nobody if one of its lines can't be read. An edit, a match or an addition that would make one is refused, and says why.
- A pair that an earlier release saved stays, and counts twice, until staff correct or remove either entry. It doesn't stop other changes to them.
- A pasted line has a name and at most one more column, which has to be a phone number. Commas, semicolons and tabs all separate columns, and empty ones at either end are ignored. Any other line is refused by its number, even a heading. With no separator, the number starts at the first digit, "+" or "(", and a name never has those.
- A match changes nothing else on an entry. While its own number is missing or marked wrong, and its account has one, every screen gives the account's. The saved number and its mark stay, and show again if the match is undone. Correcting the digits ends the mark.
- A newcomer's look-alikes are the entries with the same first and last name, or the same last eight digits of the number that the list shows. One whose account is in use is marked so, and can't be matched. "Add to the list" names them all and asks first, and is refused if another has appeared since. The same name with the same number is refused with no question.
- The search on Newcomers finds each entry that can be matched and whose name and number have all the typed words, in any order, ignoring case and accents. Part of a word counts. It offers at most 20, with the shortest names first, and says if there are more.
- A newcomer whose account is disabled can't be matched. Disabling an account that's already matched leaves its reply counted.
- Staff can mail a student a link, which opens an account that's already matched to their entry. The student then sees what was recorded for them, and saving it makes it their own. A new link, or a match to a newcomer, ends an unused one, unless the director has disabled its account or put it on the staff.
- A link is refused if its address has an account, or an invitation to join the staff, so a volunteer can learn that by trying. There's no limit on tries. If the director has invited that address as a student, the link takes the invitation over, and the account gets the entry's name.
- A link expires after a week. Its address then can't join or reset a password until staff send a new link, and they aren't told. The student can join with another address.
- A volunteer's word is taken for who is who, so the director approves neither links nor matches. One who mails a student's link to themselves can reply in that name, and the real student can't be matched until the director undoes that.
- A director can demote or disable any other director.
- A matched student who deletes their reply also deletes any that was recorded for them by phone, and may delete just that. Their entry then shows as Declined, and its page says why. Nobody, not even the director, can record answers, note an outcome or mail a link for it, until the student replies again or the director undoes the match.
- Undoing a match lifts that account's deletion. The entry goes back to the last outcome that staff noted, or to "Not called yet", and a deleted call stays deleted. Undoing doesn't lift a deletion that an earlier release saved as a plain refusal.
- "Call the next student" hands out those who have a phone number and no reply: first anyone who hasn't been called, and then whoever was tried longest ago. It keeps a student for that volunteer for 20 minutes. It waits 2 hours after no answer, and 3 days after a link is sent. It skips anyone who declined, and a wrong number until its digits are corrected, even if they're sent a link. If staff noted either one, they can replace it with another outcome, or record answers.
- Answers that aren't saved yet are never stored on the device, so the page asks before anyone leaves them. Deleting a reply, or erasing a call, leaves its form blank.
- A student who opens the address of any staff screen lands on their own reply. A volunteer who opens one of the director's is told that it's refused.
- The page is in Portuguese or English, by the browser's language or the reader's choice, and so is a refusal for lack of permission. Mail is always in Portuguese.
- On a phone that's 360 pixels wide, neither Obstacles nor Replies scrolls sideways, and an obstacle's two buttons stay on one line.
- Amounts are typed without thousands separators. One such as 20.000 is refused with advice, since it could be read in two ways. In Portuguese, an amount's field shows a decimal comma.
