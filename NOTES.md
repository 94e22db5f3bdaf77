# Notes

There are no open questions.

## Rules that must always hold

### Who may see and do what
- **A visitor** reads the register, and nothing else. Nobody can create their own account.
- **A trustee** also reads the meetings, the roll, closed business and what's due for review, while their account is linked to a term on the roll that is running. They approve minutes, or send them back.
- **A secretary** reads the whole book, keeps the roll's names and dates, and records meetings. Nobody else but an admin writes minutes or changes the roll. A secretary can't approve minutes, or choose which account is a trustee's.
- **An admin** can do what a secretary can. Only an admin invites people, withdraws invitations, gives out roles, disables or enables accounts, and links or unlinks them, which includes removing a term that has one.

### Closed business
1. The wording of closed business never reaches a visitor, even when it replaces a public decision, and no review day does.
2. Withdrawn wording never again reaches an outsider, who sees that decision as closed business. A withdrawal is final, and doesn't change the decision's minutes, number, links or standing.
3. A closed motion is *hidden from* whoever stood aside from it, even a secretary or an admin. They never get its title, words, votes or review day, anywhere.
4. A *copy* is a motion that was brought back, or that started from another's wording. It's *kept from* whoever the original was hidden from when it was copied or when its form was saved. While the copy is closed business, it's hidden from them as if they had stood aside, however often it's copied or edited and even if they vote on it. That doesn't affect its quorum or its votes.
5. What's hidden from a person is hidden from the accounts of all their terms, however those are renamed. Terms with the same name are one person's: a term that's added or renamed is taken for whoever has that name on the roll then, as well as for whoever it was before. So two terms that once shared a name can never be parted, and a name that's no longer on the roll identifies nobody.
6. A term counts as its last account's, even if that account is taken off or moved or the term is removed, until an admin links another in its place. For a removed term, that's a link to a term of that person's that covers some of its days. The replaced link then hides nothing in any of their terms, even if the other account's invitation is withdrawn.
7. Nobody changes the votes or the outcome of a motion that's hidden from them, or who could vote on it, even before it's counted. They delete its draft only if every enabled secretary and admin, including any who hasn't accepted their invitation yet, has a motion hidden from them there.
8. Whichever day is chosen, nobody gets wording or a review day that they may not read today.

### The minutes
9. Votes and abstentions add up to the trustees who were in the room and didn't stand aside.
10. A meeting's entries are in order of time. Nobody arrives who is already in the room, leaves who isn't, or is recorded outside their term as a trustee.
11. Every motion and note has its wording, and no step of a sign-off is edited or removed, unless its whole draft is deleted.
12. A secretary can't choose a meeting's quorum. An admin sets the board's, a new meeting takes the figure that's set then, and only an admin can change a draft's.
13. A meeting's date and a motion's first day, review day and last day come in that order, and may be equal. A one-off has none of the three, and a cancellation may have only a first day.
14. Minutes aren't submitted or approved until the time of their last entry has come, by the clock in London.
15. Only a serving trustee approves minutes, and never someone who helped to write them. One from whom a motion in them is hidden may approve or send them back only if no trustee who is free of such a conflict is able to, whether or not they attended.
16. Minutes don't change while they wait for approval, and approved minutes never change. They read the same to everyone, but for what's hidden from the reader. Bringing a motion back never changes the minutes that it came from.

### The register
17. A motion becomes a decision only if it had a quorum and was carried, in minutes that were approved. One that's brought back needs a new vote.
18. Nothing in the register is ever edited or removed, and no meeting changes what was in force before its date.
19. A decision is replaced or cancelled at most once, and only by one that was made later, even on the same day. A cancellation is never replaced or cancelled. The one exception is that once a replacement has been called off, a motion made after that cancellation may end the old decision.
20. A decision is in force from its first day through its last, by the clock in London, and never outside them. A blank first day means the meeting's date. One-offs and cancellations are never in force, and on any day at most one decision of a history is.
21. A replacement or a cancellation takes effect on its own first day. Until then the old decision stands, unless it expires. When a replacement takes effect, it ends everything before it in that history, even what hasn't started. Nothing comes back when it later expires or is cancelled.
22. But a replacement is *called off* if its cancellation takes effect before its first day. It then ends nothing, and the old decision carries on.

## Other rules

### The roll
- A term includes its first and last days, by the clock in London.
- Two terms with the same name can't overlap, whatever its case, spacing or invisible marks, and an account is linked to one term at most.
- A term can't be removed while minutes name it, or while a copy is kept from it.

### Recording a meeting
- No meeting can be added until the board has a quorum.
- A meeting lies within one day, so whatever comes after midnight is recorded as a second meeting. It has at most 500 entries.
- Entries in the same minute go in the order that they were recorded. A correction leaves unchanged arrivals and departures in place, and puts a new one last in its minute, along with any of that trustee's that follow it.
- A draft can't be given a date that would put any motion's days out of order, even a motion that failed.
- A motion needs more votes for than against, or two thirds of the votes cast if the secretary says so. A tie is lost, and the chair has no casting vote. Those who abstain count towards the quorum but not the majority, and those who stand aside count towards neither.
- A motion can be saved before it's counted. A change of attendance that upsets a count is refused, unless the secretary agrees to clear that count.
- A motion can't be saved while a name is typed under "Stood aside" but not picked. The form says so at that field, and keeps what was typed. "Finish later" keeps only the names that were picked.

### Someone from whom a motion is hidden
- In the minutes they see its time, its outcome, its number, its first and last days, whether it's a one-off, who could vote and who stood aside, but not which decision it refers to. They're told that they stood aside only if they did so from that very motion, and otherwise that it's kept from them.
- A secretary or an admin can record such a motion, but another has to edit it, remove it or bring it back. If it's hidden from all of them, its meeting has to be deleted and recorded again.
- Another also has to move its meeting later, if it has a review day and no first day, since trying dates would give that day away. They learn only that there is one.
- A change that rule 7 refuses says that another secretary or an admin has to do it, and never offers to clear the votes.
- They still read the notes, and the reasons for sending the minutes back. Both forms say so.

### Copies
- A secretary or an admin can bring back a motion that had no quorum, as often as they like and from minutes at any stage, to a draft with a later date. If there's no such draft, they're told to add the meeting first. Whatever would refuse the motion if it were typed there refuses it, and nothing is added.
- A copy starts as closed business if the original is closed. So does one that starts from withdrawn wording, or that's brought back with the very title and wording of a decision whose wording was withdrawn. The secretary can untick the box.
- A copy's form names those whom it's kept from, and warns if that box is unticked. A copy of open wording is kept from nobody, even if it's then closed, and so is a motion that's typed afresh.

### Replacing and cancelling
- A motion may end a decision that has expired, or a one-off. A replacement may be a one-off, which ends the old decision on the meeting's date.
- A motion may refer to one that was carried earlier in the same meeting, or in minutes that aren't approved yet. Those have to be approved first, even if the later motion was lost or had no quorum. So two meetings on one day that each end a decision of the other wait for each other, until the secretary merges them or takes a reference off.
- Minutes can't be submitted while any motion refers to one that came later, wasn't carried or has been removed, until the secretary takes that reference off.
- A motion that ends a decision whose replacement was called off waits for the cancellation's minutes, if they're separate. One that was lost or had no quorum doesn't, since it ends nothing.
- If two carried motions end the same decision, the earlier one stands, unless the later one has already been approved. The other's minutes have to be corrected. So a motion's form offers a decision until an approved motion, or one on an earlier day, has ended it, and again from the meeting that calls that one off.

### Approval
- Minutes can be submitted once someone has arrived, and every motion that had a quorum has been counted. If it's too soon, they say which time they wait for. Until they're approved, the secretary can withdraw them, and a trustee can send them back with a reason.
- Of the trustees whom rule 15 allows, the one who approves has to have been at the meeting, unless none who was there is able to. Being able leaves out secretaries, admins, authors of the minutes, and anyone whose term has ended or whose account is disabled or unlinked. Someone who hasn't accepted their invitation yet is waited for, until it's withdrawn.
- Who was at the meeting goes by today's names on the roll, unlike rule 5. So someone who is re-elected can approve the minutes of their earlier term, while their account is linked to a term of the same name.
- If minutes change while a trustee has them open for approval, the trustee's next press is stopped once, with a warning.

### Reading the register
- Decisions are numbered in the order that their minutes are approved.
- Visitors see a closed decision's number, its date, its first and last days, whether it's a one-off, and which decisions it ended or was ended by. They never see notes, the names of those present or the titles of meetings.
- Anyone who may read the book can withdraw an open decision's wording, in force or not, by giving a reason and confirming. Withdrawing it again is refused.
- The register has three lists: In force, Still to come and Past decisions. Still to come has whatever is due to come into force later, and cancellations that haven't taken effect. A decision that will never come into force is under Past decisions as soon as that's known, even while the replacement or cancellation that stops it is still to come.
- Each decision shows the days that it's really in force, and its own first or last day where that differs. "In force" is said once, in its badge, and a one-off shows no days. A past one says why it's past: expired, replaced, cancelled, called off, a one-off or a cancellation. One that was in force on its own last day has expired.
- A decision is shown as ended by whichever later one takes effect first, which may not be the one that names it. If two take effect on one day, it's the one that was made first.
- The register as of another day leaves out later meetings, and goes by all the minutes that have been approved so far. A decision's own page is always as of today.
- If no day is chosen, a register that's left open moves on to the new day at midnight in London. An address whose day can't be read shows today's register.
- A decision stays in force when its review is overdue.
