# Notes

## Open questions
Each has the answer that the app gives today.

- **Is closed business hidden from a secretary or an admin who is on the roll and stood aside?** Yes, as from any trustee, so someone else has to correct that motion. If all of them stood aside, its meeting has to be deleted and recorded again. The alternative is that staff read everything.
- **May a trustee who stood aside read why minutes were sent back?** Yes, as they do the notes, and the form says so. A reason that quotes the closed motion would reach them. The alternative is to hide every reason on those minutes from them.
- **May the secretary change a draft's date, or delete a draft and record it again?** Yes. Once the board's quorum has changed, either can put a meeting under a figure that wasn't in force on its day, though only one that the book already has. The alternative is to date each figure.

## Rules that must always hold

### Who may see and do what
- **A visitor** reads the register, and nothing else. Nobody can create their own account.
- **A trustee** also reads the meetings, the roll and closed business, while their account is linked to a term on the roll that is running. They approve minutes, or send them back.
- **A trustee who stood aside** from a closed motion never gets its title, words or votes, anywhere. That lasts if they're re-elected, and holds even if they're also a secretary or an admin.
- **A secretary** reads the whole book, keeps the roll's names and dates, and records meetings. They can't approve minutes, or choose which account is a trustee's.
- **An admin** can do what a secretary can. Only an admin invites people, withdraws invitations, gives out roles, disables or enables accounts, and links or unlinks them, which includes removing a term that has one.

### The minute book
1. Votes and abstentions add up to the trustees who were in the room and didn't stand aside.
2. A motion without the required attendance never becomes a decision.
3. The wording of closed business never reaches a visitor, even when it replaces a public decision.
4. Only a motion that was carried, in minutes that were approved, becomes a decision.
5. Only a secretary or an admin writes minutes or changes the roll.
6. Only a serving trustee approves minutes, and never someone who helped to write them. One who stood aside from closed business in them may approve or send them back only if no trustee who is free of such a conflict is able to, whether or not they attended.
7. Minutes don't change while they wait for approval, and approved minutes never change. They read the same to everyone, but for what's hidden from a trustee who stood aside.
8. Nothing in the register is ever edited or removed.
9. A decision is replaced or cancelled at most once, and only by one that was made later, even on the same day. A cancellation is never replaced or cancelled.
10. Nobody is recorded at a meeting outside their term as a trustee.
11. A meeting's entries are in order of time. Nobody arrives who is already in the room, or leaves who isn't.
12. Every motion and note has its wording, and no step of a sign-off is edited or removed.
13. A secretary can't choose a meeting's quorum. An admin sets the board's, a new meeting takes the figure that's set then, and only an admin can change a draft's.
14. Minutes aren't submitted or approved until the time of their last entry has come, by the clock in London.
15. Withdrawn wording never again reaches an outsider, who sees that decision as closed business. A withdrawal is final, and doesn't change the decision's minutes, number, links or standing.

## Other rules
- A term includes its first and last days. Days begin by the clock in London (share/calendar.stet).
- Two terms with the same name can't overlap, whatever its case, spacing or invisible marks, and an account is linked to one term at most.
- Terms with the same name are taken to be one person's. Someone who is re-elected can approve the minutes of their earlier term, once an admin has moved their account to the new one.
- No meeting can be added until the board has a quorum. Changing that leaves existing meetings alone, and those that an earlier release saved keep their figures.
- A motion needs more votes for than against, or two thirds of the votes cast if the secretary says so. Those who abstain count towards the quorum, but not towards the majority.
- Someone who stands aside doesn't count towards that motion's quorum.
- A tie is lost. The chair has no casting vote.
- A meeting lies within one day, so whatever comes after midnight is recorded as a second meeting. Entries in the same minute go in the order that they were recorded. A correction leaves unchanged arrivals and departures in place, and puts a new one last in its minute, along with any of that trustee's that follow it.
- A meeting has at most 500 entries.
- A motion can be saved before it's counted. A change of attendance that upsets a count is refused, unless the secretary agrees to clear that count.
- What someone stood aside from stays hidden from their account if it's moved to a term with another name, or if either term is renamed. A term counts as its last account's until an admin links another to it.
- Whoever stood aside from closed business sees in the minutes its time, its outcome, its number, who could vote and who stood aside, but not which decision it refers to. In the register they see what a visitor does. Standing aside from an open motion hides nothing.
- A secretary or an admin who stood aside from a closed motion can record it, but another has to edit or remove it.
- Every trustee reads the notes, and the reasons for sending minutes back. Both forms say so.
- Visitors see a closed decision's number, its date, and which decisions it ended or was ended by.
- Notes, the names of those present and the titles of meetings are never shown to visitors.
- Minutes can be submitted once someone has arrived, and every motion that had a quorum has been counted. If it's too soon, they say which time they wait for. Until they're approved, the secretary can withdraw them, and a trustee can send them back with a reason.
- Of the trustees whom rule 6 allows, the one who approves has to have been at the meeting, unless none who was there is able to. Being able leaves out secretaries, admins, authors of the minutes, and anyone whose term has ended or whose account is disabled or unlinked. Someone who hasn't accepted their invitation yet is waited for, until it's withdrawn.
- If minutes change while a trustee has them open for approval, the trustee's next press is stopped once, with a warning.
- Decisions are numbered in the order that their minutes are approved, and the register lists them by the date of the meeting.
- Anyone who may read the book can withdraw an open decision's wording, in force or not, by giving a reason and confirming. The board still reads it, with who withdrew it, when and why. Withdrawing it again, or withdrawing a closed decision, is refused.
- A motion that starts from closed or withdrawn wording has its box for closed business ticked.
- A replacement is a standing decision, and a cancellation isn't. Cancelling a replacement doesn't bring back what it replaced.
- A motion may refer to one that was carried earlier in the same meeting, or in minutes that aren't approved yet. Those have to be approved first, even if the later motion was lost or had no quorum. Minutes can't be submitted while any motion refers to one that came later, wasn't carried or has been removed, until the secretary takes that reference off.
- Two meetings on one day that each end a decision of the other wait for each other, until the secretary merges them or takes a reference off.
- Minutes that are written late can't end a decision that later, approved minutes have already ended. Their motion is recorded as a new decision, which stays in force.
- If two carried motions end the same decision, the earlier one stands, unless the later one has already been approved. The other's minutes have to be corrected. So a motion's form offers a decision until an approved motion, or one on an earlier day, has ended it.
