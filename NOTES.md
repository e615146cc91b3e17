# Notes

## Rules that must always hold
### Who may see and do what
- A visitor can only join, sign in or reset a password.
- A student sees the survey and their own reply, and nobody else's. While they're signed in they can always see, change and delete it, whatever is on the survey.
- A volunteer also sees the list of former students, adds to it, records replies during calls, reads, corrects or erases replies that were taken by phone, and matches newcomers to the list.
- Only the director sees costs, group sizes, the budget, the plan, its head counts and their lists, and the accounts, and reads what other people entered themselves. A volunteer sees only that a student has replied, or has deleted their reply.
- Only the director changes the obstacles, their costs, their group sizes and the budget, undoes a match, or removes a student from the list. The one match that a volunteer can replace is to a mailed link that was never used.

### Replies
- Anyone can create an account and reply, but the reply counts only once staff have matched it to the school's list.
- Nobody but the student can change or delete a reply that they entered. Once they've replied, nobody can record a call's answers for them, and only the director can change their entry.
- **Clear** is only for the director, and only for words that were taken by phone. It takes out just the words that the director was shown, and is refused if those have changed, the reply is gone, or the student has since replied themselves. A change to the ticks alone doesn't stop it. The reply keeps its ticks, its date, who took it down and which obstacles it was asked about, and no other reply changes.
- A matched student who deletes their reply also deletes any call that was recorded for them, and may delete just that. While this **deletion** stands, no answers count for their entry, the queue never hands it out, and nobody can record answers, note an outcome or mail a link for it. It stands until the student replies again, or the director undoes the match or removes the entry.

### The list
- Nobody is counted twice. An entry has at most one account, an account has at most one entry, and a student's own reply takes the place of one from a call.
- Nothing that staff do makes **twins**, which are two entries with the same name and number, whether that number is the entry's own or its account's. Names are the same if they only differ in case or accents. Numbers are the same if their last eight digits are, or if neither entry has one of its own. A pasted list skips a line that would make twins, and an edit, a match or an addition is refused, and says why.
- Nobody is added from Newcomers past a **look-alike** that wasn't shown. That's an entry with the newcomer's first and last name, or with the same last eight digits in the number that the list shows.
- The queue never hands out a student who is marked as having declined, or as a wrong number, even if they're sent a link.
- Undoing a match never lifts a refusal or a wrong number that staff noted.

### The plan
- The survey never has more than ten obstacles.
- A student counts as able to return only when every obstacle they ticked is removed.
- The plan pays for every student it frees and for nobody else, and its total is exactly the sum of the changes shown, to the centavo.
- The plan never costs more than the budget, and no affordable combination frees more students. Ties between plans go to the cheaper one.
- A head count's list has exactly the students who were paid for.

## Other rules
### Obstacles and the plan
- An obstacle is never deleted. The director can take it off the survey and put it back. While it's off, no plan removes it, so those who ticked it don't count as able to return.
- An obstacle has a fixed cost, a cost per group of students, and a group size from 1 to 1,000. A blank size is 1, which means "per student". With both costs blank it has no cost yet, and is in no plan. Otherwise a blank cost counts as zero, and two zeros mean that it's free.
- A change's head count is the number of students who ticked its obstacle and whom the combination frees. The change costs its fixed cost, even for nobody, plus its cost per group for each group that the head count needs, rounded up.
- A head count opens the list of its students, with their phone numbers. That follows the current plan, and is empty for a change that isn't in it.
- Someone who ticks nothing counts as able to return under every plan, and the plan says how many they are.
- If two plans tie on students and on cost, the one with fewer changes wins, and then the one that does without the obstacle that was added last.
- One more change costs the whole rise in the plan's total, including what the students whom it frees need from the plan's other changes. "Extra money needed" is how far the new total is over the budget, or zero. The largest gain comes first, then the smallest rise, and then the oldest obstacle.

### Replies
- While every obstacle is off the survey, nobody can start a reply. A call that was recorded can still be read, corrected and erased.
- Any words under "Something else" keep a student out of every plan, even the same ones that were cleared before.
- Clear asks first, naming the student and quoting the words, and if they ticked nothing, says that they'll count as able to return under every plan. After a refusal, the screen catches up. Where a student entered or saved the words themselves, Replies says that only they can change them.
- An entry with a deletion shows as Declined, and its page says why. If the match is undone, it goes back to the last outcome that staff noted, or to "Not called yet", and a deleted call stays deleted.
- Answers that aren't saved yet are never stored on the device, so the page asks before anyone leaves them. Deleting a reply, or erasing a call, leaves its form blank.

### The list and newcomers
- A pasted line has a name and at most one more column, which has to be a phone number. Commas, semicolons and tabs all separate columns, and empty ones at either end are ignored. With no separator, the number starts at the first digit, "+" or "(", and a name never has those. Any other line, even a heading, is refused by its number, and then nobody is added.
- A match changes nothing else on an entry. While its own number is missing or marked wrong, and its account has one, every screen gives the account's. The saved number and its mark show again if the match is undone.
- A look-alike whose account is in use is marked so, and can't be matched. "Add to the list" names every look-alike and asks first, unless the newcomer would be a twin, who is refused with no question.
- The search on Newcomers finds each entry that can be matched and whose name and number have all the typed words, in any order, ignoring case and accents. Part of a word counts. It offers at most 20, with the shortest names first, and says if there are more.
- A newcomer whose account is disabled can't be matched.

### Calls and links
- "Call the next student" hands out those who have a phone number and no reply: first anyone who hasn't been called, and then whoever was tried longest ago. It keeps a student for that volunteer for 20 minutes. It waits 2 hours after no answer, and 3 days after a link is sent.
- Staff can replace a refusal or a wrong number that they noted with another outcome, or record answers. Correcting a wrong number's digits also ends its mark.
- Staff can mail a student a link, which opens an account that's already matched to their entry. The student then sees what was recorded for them, and saving it makes it their own. A new link, or a match to a newcomer, ends an unused one, unless the director has disabled its account or put it on the staff.
- A link is refused if its address has an account, or an invitation to join the staff. If the director has invited that address as a student, the link takes the invitation over, and the account gets the entry's name.
- A link expires after a week. Its address then can't join or reset a password until staff send a new link, and they aren't told. The student can join with another address.

### The page
- A student who opens the address of any staff screen lands on their own reply. A volunteer who opens one of the director's is told that it's refused.
- The language goes by the browser's or the reader's choice, and so does a refusal for lack of permission. Mail is always in Portuguese.
- On a phone that's 360 pixels wide, neither Obstacles nor Replies scrolls sideways, and an obstacle's two buttons stay on one line.
- Amounts are typed without thousands separators. One such as 20.000 is refused with advice, since it could be read in two ways. In Portuguese, an amount's field shows a decimal comma.
