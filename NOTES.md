# Notes

## Open questions
Each has the answer that the app gives today.

- **Should an admin be able to say that two terms which once shared a name are different people's?** No. A term that was given another trustee's name by mistake goes on counting as theirs too, so whatever either stood aside from is hidden from both. Nothing tells that slip from a re-elected trustee whose name is changed twice, and a change of name mustn't uncover anything. The alternative is a button for an admin that parts them.
- **Should a name that's no longer on the roll identify anyone?** No. If "Cy" is renamed "Cy Lee", and a new term is later added as "Cy" with a new account, that's a new person. The alternative hides one trustee's business from another whenever a name has been corrected and then used for someone else.

## Rules that must always hold

### Who may see and do what
- **A visitor** reads the register, and nothing else. They never get a review day. Nobody can create their own account.
- **A trustee** also reads the meetings, the roll, closed business and what's due for review, while their account is linked to a term on the roll that is running. They approve minutes, or send them back.
- **A trustee who stood aside** from a closed motion never gets its title, words, votes or review day, anywhere. That lasts if they're re-elected, however their terms are renamed, and holds even if they're also a secretary or an admin. It covers each copy that the app makes, by bringing the motion back or starting from its wording, however often and however the copy is edited, while that's closed business.
- **A wrong link,** once another account has been linked in its place, hides nothing from its account in any of that trustee's terms, even if the other's invitation is then withdrawn.
- **A secretary** reads the whole book, keeps the roll's names and dates, and records meetings. They can't approve minutes, or choose which account is a trustee's.
- **An admin** can do what a secretary can. Only an admin invites people, withdraws invitations, gives out roles, disables or enables accounts, and links or unlinks them, which includes removing a term that has one.

### The minute book
1. Votes and abstentions add up to the trustees who were in the room and didn't stand aside.
2. A motion without the required attendance never becomes a decision.
3. The wording of closed business never reaches a visitor, even when it replaces a public decision.
4. Only a motion that was carried, in minutes that were approved, becomes a decision.
5. Only a secretary or an admin writes minutes or changes the roll.
6. Only a serving trustee approves minutes, and never someone who helped to write them. One who stood aside from closed business in them may approve or send them back only if no trustee who is free of such a conflict is able to, whether or not they attended.
7. Minutes don't change while they wait for approval, and approved minutes never change. They read the same to everyone, but for what's hidden from a trustee who stood aside.
8. Nothing in the register is ever edited or removed.
9. A decision is replaced or cancelled at most once, and only by one that was made later, even on the same day. A cancellation is never replaced or cancelled. The one exception is that once a replacement has been called off, a motion made after that cancellation may end the old decision.
10. Nobody is recorded at a meeting outside their term as a trustee.
11. A meeting's entries are in order of time. Nobody arrives who is already in the room, or leaves who isn't.
12. Every motion and note has its wording, and no step of a sign-off is edited or removed, unless its whole draft is deleted.
13. A secretary can't choose a meeting's quorum. An admin sets the board's, a new meeting takes the figure that's set then, and only an admin can change a draft's.
14. Minutes aren't submitted or approved until the time of their last entry has come, by the clock in London.
15. Withdrawn wording never again reaches an outsider, who sees that decision as closed business. A withdrawal is final, and doesn't change the decision's minutes, number, links or standing.
16. A meeting's date and a motion's first day, review day and last day come in that order, and may be equal. A one-off has none of the three, and a cancellation may have only a first day.
17. On any day, at most one decision of a history is in force, and none outside its own days.
18. No meeting changes what was in force before its date.
19. Whichever day is chosen, nobody gets wording or a review day that's kept from them today.
20. Bringing a motion back never changes the minutes that it came from.
21. A motion that's brought back becomes a decision only by a new vote, with a quorum, in approved minutes.
22. Nobody changes the votes or the outcome of a motion that's hidden from them, or who could vote on it. They delete its draft only if every enabled secretary and admin has a motion hidden from them there.

### What's in force
- A decision is in force from its first day through its last, by the clock in London. A blank first day means the meeting's date. One-offs and cancellations are never in force.
- A replacement or a cancellation takes effect on its own first day. Until then the old decision stands, unless it expires.
- When a replacement takes effect, it ends everything before it in that history, even what hasn't started. Nothing comes back when it later expires or is cancelled.
- But a replacement is *called off* if its cancellation takes effect before its first day. It then ends nothing, and the old decision carries on.

## Other rules
- A term includes its first and last days. Days begin by the clock in London (share/calendar.stet).
- Two terms with the same name can't overlap, whatever its case, spacing or invisible marks, and an account is linked to one term at most.
- Terms with the same name are taken to be one person's. Someone who is re-elected can approve the minutes of their earlier term, once an admin has moved their account to the new one.
- The secretary may change a draft's date, or delete a draft that rule 22 allows and record it again, even if that puts the meeting under another of the book's quorums. A date that would put any motion's days out of order is refused, even a motion that failed.
- A secretary or an admin who stood aside from a closed motion that has a review day and no first day can't move its meeting to a later date, since trying dates would tell them the review day. Another has to move it, and they learn only that there is such a day.
- No meeting can be added until the board has a quorum. Changing that leaves existing meetings alone, and those that an earlier release saved keep their figures.
- A motion needs more votes for than against, or two thirds of the votes cast if the secretary says so. Those who abstain count towards the quorum, but not towards the majority.
- Someone who stands aside doesn't count towards that motion's quorum.
- A tie is lost. The chair has no casting vote.
- A meeting lies within one day, so whatever comes after midnight is recorded as a second meeting. Entries in the same minute go in the order that they were recorded. A correction leaves unchanged arrivals and departures in place, and puts a new one last in its minute, along with any of that trustee's that follow it.
- A meeting has at most 500 entries.
- A new or edited motion can't be saved while a name is typed under "Stood aside" but not picked. The form says so at that field, and keeps what was typed. "Finish later" keeps only the names that were picked.
- A motion can be saved before it's counted. A change of attendance that upsets a count is refused, unless the secretary agrees to clear that count.
- A term that's added or renamed is taken for whoever has that name on the roll then, as well as for whoever it was before. What was stood aside from in one of a person's terms is hidden from the accounts of them all, whatever they're called later. Who was at a meeting, for approving its minutes, goes by today's names.
- A term counts as its last account's until an admin links another to it, even if that account is taken off or moved to a term with another name.
- So does a term that's removed, until an admin links another account to a term of that person's that covers some of its days.
- Whoever stood aside from closed business sees in the minutes its time, its outcome, its number, its first and last days, whether it's a one-off, who could vote and who stood aside, but not which decision it refers to. In the register they see what a visitor does. Standing aside from an open motion hides nothing.
- A secretary or an admin who stood aside from a closed motion can record it, but another has to edit or remove it. If all of them stood aside, its meeting has to be deleted and recorded again.
- A change of attendance or quorum that rule 22 refuses says that another secretary or an admin has to do it, and never offers to clear the votes. That holds before the motion is counted too. A secretary or an admin who hasn't accepted their invitation yet counts as enabled.
- A secretary or an admin can bring back a motion that had no quorum, from minutes at any stage, to a draft with a later date, at a time that they choose. If there's no such draft, they're told to add the meeting first. One who stood aside from a closed motion can't bring it back.
- The new motion has the old one's title, wording, majority, effect, earlier decision and days, and is closed business or a one-off if that is. A first day before the new meeting's date is left blank. It's uncounted, and nobody stands aside from it until the secretary records that. Whatever would refuse it if it were typed there refuses it, and nothing is added.
- It's then edited, counted or removed like any other. Changing or removing either motion leaves the other alone, and a motion may be brought back more than once.
- An open motion comes back closed if a decision with the same title and wording has had that wording withdrawn. The secretary can untick the box.
- Whoever a closed motion was kept from when it was copied counts as having stood aside from the copy for what they may read, change and approve, but not for its quorum or its votes. They're told that it's kept from them, and only that they stood aside if they did so from the copy itself. Their term can't be removed from the roll.
- That holds even if they vote on the copy, and no edit lifts it. If their conflict is over, the secretary types a new motion, which is separate.
- A motion that starts from closed wording is kept from whoever the original was kept from when the button was pressed, or is when the form is saved. A copy's form names them, and warns if its box for closed business is unticked. A copy of open wording is kept from nobody, even if it's then closed.
- Every trustee reads the notes, and the reasons for sending minutes back, even one who stood aside from closed business in them. Both forms say so.
- Visitors see a closed decision's number, its date, its first and last days, whether it's a one-off, and which decisions it ended or was ended by.
- Notes, the names of those present and the titles of meetings are never shown to visitors.
- Minutes can be submitted once someone has arrived, and every motion that had a quorum has been counted. If it's too soon, they say which time they wait for. Until they're approved, the secretary can withdraw them, and a trustee can send them back with a reason.
- Of the trustees whom rule 6 allows, the one who approves has to have been at the meeting, unless none who was there is able to. Being able leaves out secretaries, admins, authors of the minutes, and anyone whose term has ended or whose account is disabled or unlinked. Someone who hasn't accepted their invitation yet is waited for, until it's withdrawn.
- If minutes change while a trustee has them open for approval, the trustee's next press is stopped once, with a warning.
- Decisions are numbered in the order that their minutes are approved, and the register lists them by the date of the meeting.
- Anyone who may read the book can withdraw an open decision's wording, in force or not, by giving a reason and confirming. The board still reads it, with who withdrew it, when and why. Withdrawing it again, or withdrawing a closed decision, is refused.
- A motion that starts from closed or withdrawn wording has its box for closed business ticked.
- The register has three lists: In force, Still to come and Past decisions. Still to come has whatever is due to come into force later, and cancellations that haven't taken effect. A decision that will never come into force is under Past decisions as soon as that's known, even while the replacement or cancellation that stops it is still to come.
- Each decision shows the days that it's really in force, and its own first or last day where that differs. "In force" is said once, in its badge, and a one-off shows no days. A past one says why it's past: expired, replaced, cancelled, called off, a one-off or a cancellation. One that was in force on its own last day has expired.
- A decision is shown as ended by whichever later one takes effect first, which may not be the one that names it. If two take effect on one day, it's the one that was made first.
- Anyone can read the three lists as of another day, which leaves out later meetings and goes by all the minutes that have been approved so far. A decision's own page is always as of today, and its history has every decision in the order made, including any that was called off.
- If no day is chosen, a register that's left open moves on to the new day at midnight in London. An address whose day can't be read shows today's register.
- Due for review has the decisions in force today whose review day has passed or is at most 60 days away, by review day and then by number. One whose day has passed is marked overdue, and stays in force. It leaves the list once its replacement or cancellation is approved, unless that's called off.
- Expired decisions and one-offs can still be replaced or cancelled. A replacement may be a one-off, which ends the old decision on the meeting's date.
- A motion that ends a decision whose replacement was called off waits for the cancellation's minutes, if they're separate. One that was lost or had no quorum doesn't, since it ends nothing.
- A motion may refer to one that was carried earlier in the same meeting, or in minutes that aren't approved yet. Those have to be approved first, even if the later motion was lost or had no quorum. Minutes can't be submitted while any motion refers to one that came later, wasn't carried or has been removed, until the secretary takes that reference off.
- Two meetings on one day that each end a decision of the other wait for each other, until the secretary merges them or takes a reference off.
- Minutes that are written late can't end a decision that later, approved minutes have already ended. Their motion is recorded as a new decision, which stays in force for its own days.
- If two carried motions end the same decision, the earlier one stands, unless the later one has already been approved. The other's minutes have to be corrected. So a motion's form offers a decision until an approved motion, or one on an earlier day, has ended it, and again from the meeting that calls that one off.
