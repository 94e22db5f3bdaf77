# Minutes and Standing Decisions

This web app is a charity board's minute book. The secretary records who came and went at each meeting, and each motion with its votes. The app works out who could vote, whether there was a quorum and what was carried. Once a trustee has approved the minutes, their decisions enter a public register, where anyone can see what's in force today or on any other day.

A motion can replace or cancel an earlier decision, and can have a first day, a last day and a day for review. One that had no quorum can be brought back to a later meeting. A motion can also be *closed business*, whose wording is for the board alone, and is hidden even from a trustee who stood aside from it over a conflict of interest.

The app is written in Stet. SPEC.md is its owner's brief, and NOTES.md has the rules in full.

## From an empty book to a first decision
Start the server from this folder. `DATA` keeps this example out of the folder data/, where a real book is saved.

    DATA=tmp/example ADMIN_EMAIL=admin@example.com ADMIN_PASSWORD=a-long-password stet run

1. Open http://127.0.0.1:8080, press **Board sign-in**, and sign in with that address and password.
2. Under **Accounts**, press **Invite someone**, and invite `Ann` at `ann@example.com` as a trustee. No mail is sent, and the server prints her link in the terminal instead.
3. Under **Trustees**, press **Add a trustee**. Enter `Ann` with a first day of 1 January 2026, choose her account, and save. Add `Bo` from the same day, with no account.
4. Under **Meetings**, press **Set the quorum**, and save `2`. Press **New meeting**, date it 12 January 2026, and press **Open the minutes**.
5. Enter 18:00 (6:00 PM) under **Arriving or leaving at**, and press **Mark everyone in**.
6. Press **Record a motion**. Enter the title `Mileage`, the wording `That we pay 45p a mile.` and the time 18:30 (6:30 PM). Press **All in favour** and save, and the motion is shown as carried. Then press **Submit for approval**.
7. Nobody may approve minutes that they wrote, so open Ann's link in a private window. Set her password to `a-long-password`, and sign in as `ann@example.com`. Press **Read and approve them**, then **Approve the minutes**, and confirm.
8. Sign out from the menu under her name. The register now shows any visitor **Mileage** as decision 1, in force "From 12 January 2026, with no end".

Here the admin recorded the meeting, but a real board invites a secretary to do that. The admin is trusted, so should be someone else. With no settings, the server starts with an empty register and no accounts.

To check the app, run these. The second needs Node 22.15 or later, Chromium and Python 3, and one of its tests follows the steps above.

    stet prove
    stet test --scripts

## What's proved
The compiler proves each of these for every input. What follows "Only tested" under each heading isn't proved.

### The minutes add up
Votes and abstentions always add up to the trustees who had arrived, hadn't left and didn't stand aside. The entries are in order of time, so who could vote goes by the clock, and nobody arrives who is already in the room or leaves who isn't. A meeting's date and each motion's first day, review day and last day are in that order. A one-off has none of those days, and a cancellation has at most a first day (src/state.stet).

*Only tested:* the order of entries within one minute, that a motion is saved with the days that were typed, and that a refusal of its days gives the right reason.

### Only the right people write and approve
Only a secretary or an admin changes the roll or what the minutes say. Only an admin links an account to a term, sets the board's quorum or changes a meeting's, and a meeting that a secretary adds has the board's. Any account that changes a word of the minutes stays listed as one of their authors, though changing a name on the roll doesn't count.

Minutes are approved only by a trustee whose term is running and who isn't one of their authors. Only a serving trustee, a secretary or an admin can make them a draft again. They're submitted or approved only once the time of each entry has come. Each submission has a new revision, and an approval succeeds only at the revision that it names. It's signed with the name of the approver's account, and no step of the sign-off is edited or removed, unless the whole draft is deleted (src/state.stet, src/approval.stet).

*Only tested:* that the page names the revision which the trustee read, and that whoever approves was at the meeting, unless nobody who was there is able to.

### Approved minutes never change
What submitted minutes say doesn't change until they're a draft again, and approved minutes are never edited or removed. They're approved only if every decision that they refer to is then in the register. They're sent as they were saved, with just the trustees who could vote on each motion, and never with words from a draft (src/minutes.stet).

Whatever happens later, they read the same to everyone on the board, even in the title of whatever a motion replaced or would have. The exception is a motion that's hidden from the reader, and what they're told about why (src/permanence.stet). That proof leaves out minutes that an earlier release approved while a failed motion's target wasn't in the register. Those show "A motion that isn't in the register" until it's entered there.

*Only tested:* how a draft or submitted minutes are sent to the page, apart from what they have to hide.

### The register has just what the board decided
Each decision comes from a motion that had a quorum and its majority in approved minutes, and has that motion's first and last days. Every motion that approved minutes carried is in the register, and nothing there is edited or removed (src/state.stet).

As of any day, the register lists once each decision that had been made by then, and no other, with the latest meeting's first. It gives exactly the days on which each is in force by the rules in NOTES.md, and says accordingly whether it's in force, still to come or past, and why it's past. It gives the right number and dates for what a decision ends, and for the first to take effect of those that end it. A decision's history has just the decisions that are linked to it, even one that was called off, in order of number (src/register.stet, src/standing.stet).

On any day, at most one decision of a history is in force. None is in force outside its own days or before its meeting, and a one-off or a cancellation never is. Later meetings don't change what was in force on an earlier day (src/continuity.stet).

**Due for review** has just the decisions in force today whose review day has passed or is at most 60 days away. It leaves out any that an approved replacement or cancellation is going to end, and any that's hidden from the reader. They're in order of that day and then of number, and are marked overdue once it has passed (src/reviews.stet).

*Only tested:* that new decisions get higher numbers than old ones.

### Outsiders learn only what's published
An *outsider* is a visitor, or a trustee's account that isn't linked to a running term, such as a former trustee's. Whichever day they choose, what the register sends them depends only on the saved decisions and the words that are published now. Nothing else in the book makes a difference, even to a refusal (src/secrecy.stet). If they ask for minutes, the list of meetings, the roll, what's due for review or who may approve what, they're refused in the same words whatever the book holds (src/secrecy.stet, src/approval.stet).

They get every decision's first and last days, and the words and votes of the open ones. They get no words or votes for a closed or withdrawn decision, and can't tell one kind from the other. They never get a review day or a link to any minutes. The board gets all of that, and who withdrew any wording, when and why, unless the motion is hidden from them (src/register.stet).

One function alone can read a saved wording, and it gives a closed or withdrawn one only to someone who has been admitted to the book, and from whom it isn't hidden (src/access/wordings.stet). Adding or editing a motion saves its words as closed exactly when the request has the box ticked, and leaves all other wording alone. A form that was opened before the box was ticked is refused, and a note is always saved as closed. Nothing else saves a wording, but for bringing a motion back (src/motions.stet, src/notes.stet).

Only someone who may read the book can withdraw wording, and only an open decision's. The withdrawal is saved for the decision that they named, with the time, their name and their reason, and is never edited or removed (src/withdrawal.stet).

*Only tested:* that the page sends the tick, and that the routes which aren't named here give no closed wording away.

### Closed business is hidden from whoever stood aside
A closed motion is hidden from the accounts of those who stood aside from it, in any of their terms, and terms with the same name are always taken for one person's. It stays hidden when a term is renamed, given other dates, unlinked, removed, or added without an account (src/holders.stet, src/roll.stet). While it's hidden from someone, all of this holds (src/access/):
- Minutes at any stage give them none of its title, words, votes or review day, even where another motion refers to it, and hide no other motion. The decisions that a motion's form offers don't give its wording either. This doesn't cover the messages that say why minutes have to wait, which is the first known bug below.
- The register gives them what a visitor gets for that decision, as of any day.
- They can't change its votes, its outcome or who could vote on it, or take it out of its minutes. They can delete its draft only if every enabled secretary and admin has a motion hidden from them there.
- They're refused permission to move its meeting later, if trying dates could tell them its review day.
- They're given permission to approve its minutes or send them back only if every trustee who is able to has a conflict there too.

*Only tested:* that a change of date, an approval and a sending back ask for those permissions, and who counts as able to approve. So is what happens when an account is linked or its invitation is withdrawn, including that a replaced link hides nothing. So is that nothing is hidden by mistake, and that they can still make the changes which leave the vote alone.

### A copy is kept from the same people
A *copy* is a motion that was brought back, or that started from another's wording. A closed copy is hidden from every account that its originals are hidden from when it's first saved with their wording, and no edit takes anyone off the list of those whom it's kept from (src/motions.stet).

A motion is brought back only if it had no quorum, only to a draft with a later date, and never by someone from whom it's hidden. The copy has the chosen time, and the same title, wording, majority, effect, earlier decision and days, except that a first day before the new meeting's date is left blank. It's closed if the original is. It's uncounted and nobody stands aside from it, so it needs a new vote. No other meeting or wording changes, and nor does the register.

Apart from that, the proofs about closed and withdrawn wording each cover one motion, and not the same words in another.

*Only tested:* that the page names a copy's originals, that it's still kept from the same people if an original has gone before it's saved, and that it stays hidden when its minutes are otherwise changed or approved. So is that bringing a motion back is refused by just what would refuse it if it were typed, and that an open one comes back open, unless its very words have been withdrawn.

## What's checked on every save
The server tests the proved rules of src/state.stet again on every save. It also refuses a change that breaks one of these, which are tested but not proved:
- No motion is in the register twice.
- A decision is only ended by one that was made later, going by the date, the time and the order of the minutes, so a history's numbers are in the order that it was made. It's ended a second time only by a motion that was made and approved after its replacement was called off. A cancellation is never ended.
- Nobody is in the minutes outside their term.
- Every motion and note has its wording. The register's proofs would let a decision that had lost its words pass for closed business.

## What else is only tested
- Everything on the page is only tested, and so is which day and time it is in London.
- Each route is tested for refusing the roles that it isn't for, so that only an admin invites, disables or enables anyone.
- The roll is tested for having nobody twice at once, which it can only tell by their name.
- That a valid motion or approval is accepted is only tested. src/model.tests drafts, corrects and approves meetings in random orders, and the server has to accept and offer just what a plain model does. src/day_model.tests has such a model of what's in force, and src/roll_model.tests has one of who reads a complaint as the roll changes.
- The scripts test/book_*.py open books that earlier releases saved, and test that every decision stands as before.
- Other tests cover screens that are out of date, people acting at once, lost replies and restarts.

## What it takes on trust
- An admin invites trustees and links their accounts, so could make a second account and approve minutes with it, and trustees couldn't tell. That's why the admin shouldn't be the secretary. An earlier release let secretaries invite and link, so after an upgrade, check each address under **Accounts**.
- A secretary enters each term's dates, which decide whether a linked account may read the book and approve minutes. Changing them needs no admin, and the book keeps no record of it.
- An admin enters the quorum. The proofs go by that figure, whatever the governing document says.
- A re-elected trustee is recognised by their account, or by a name that one of their terms has when the new one is added or renamed. One who comes back with neither is taken for a new person, and an exact namesake for the same one. Renaming a term never undoes that.
- Any admin can demote or disable the others, and so become the only one who could delete a draft. An admin can also uncover what's hidden from them, by linking another account in place of their own.
- Nothing notices a secret that's typed into an open motion. The trustee who approves is told which motions will be published, and the wording can be withdrawn later, though not from anyone who has already read it.
- Nothing notices closed business that's typed again in a note, in another motion or in a reason for sending minutes back, where a trustee who stood aside would read it. Nor does anything notice a review day that's written in a motion's wording.
- Closed business isn't encrypted in the data folder or its backups.
- The proofs trust Stet's store and sign-in, and say nothing of a call that panics or never ends, or of how long a reply takes.

## Limits
- A link that's only taken off still counts, since that may be a re-election, and so does one whose term is removed. To correct a wrong link, link the right account in its place: to the same term, or to the removed one once it's added again.
- An earlier release copied a link to the trustee's other terms that had none, and such a copy looks just like a link that was taken off. If it's wrong, link the right account to that term for a moment, and then move it back.
- A copy is separate once it's saved, so changing or removing either motion leaves the other alone. That goes even for closing the original, or recording that someone stood aside from it. Unticking a copy's box for closed business shows its words as for any open motion. One that an earlier release started from closed wording counts as typed.
- Withdrawing a decision's wording leaves any existing copy open, and approving that copy publishes it.
- A draft that was sent back can be deleted, and its authors and its sign-off go with it.
- Minutes that are written late can't replace a decision that later, approved minutes have ended. Their motion is a new decision, so two rules that conflict may be in force until the board votes again, and earlier days can't be corrected.
- Nothing warns that a secretary's or an admin's term isn't linked to their account. Until it is, they read what they stood aside from.
- Punctuation tells two names apart, so "O'Neil" and "O’Neil" are different people, as are "J. R. Lee" and "J.R. Lee".
- Signing out erases a motion that was left with "Finish later", without asking. Until then it's shown, and printed, at the foot of the minutes.
- The sign-off shows the name of whoever approved, and not which account they used.

## Known bugs
- When a hidden motion refers to a decision whose minutes aren't approved yet, the message that says so gives that decision's date to someone who stood aside.
- A register that's printed during a search shows only the matches, and doesn't say so.
- On the day of a meeting, a half-typed time under "Arriving or leaving at", such as one with no AM or PM, is called invalid, but the arrival is still saved at the time now.
- The sign-in page says that the secretary sends invitations, though only an admin does.
- The printed chart of who could vote is cut off after about 17 columns.
- "Start from its wording" doesn't tick closed business for withdrawn wording if the form no longer offers that decision, as when a lost motion is edited after a later meeting has replaced its target.

## Reading the code
- share/ works out votes and attendance, for both the server and the page.
- src/ is the server. Start with book.stet for the data and state.stet for its rules. Then access.stet and its parts in access/ say who may see and do what, holders.stet says whose a term is, and standing.stet says what's in force. secrecy.stet, permanence.stet and continuity.stet hold only proofs, and package.stet limits what the server can reach.
- site/ is the page, which starts in site/src/app.stet.
- The .tests files have the tests, and src/helpers/ has what they share. The scripts in test/ run the built server.

The page uses Stet's look, data_table, diff_view, dialog, menus, tabs, toasts, tooltips and combobox. It leaves out data_table for the register, whose entries are paragraphs to read, and for the drawing of who could vote. A motion is brought back with a plain select and not a combobox, since there are only ever a few drafts. It leaves out shortcuts, since no screen has enough commands to need them.

## Putting it online
Stet's pages are experimental. For a hosting service, run `stet release --verify --target x86_64-linux-gnu` and then `stet deploy docker`, which adds a Dockerfile and out/backup. Ship everything in out/, and give it these settings. `stet doc DEPLOY BACKUPS` has the rest.
- HOST=0.0.0.0 serves other machines, and PORT is 8080 by default. HOSTS lists the names that people call it by, separated by commas, such as notes.example.com or a router's nas.lan or nas.fritz.box. The server refuses any other, apart from an address or a local name such as localhost.
- STET_BEHIND_PROXY=https says that a proxy in front of it handles TLS. With no proxy, as on a local network, set it to `none`. Passwords and cookies then travel unencrypted.
- DATA is the folder that it saves in, which has to be on a disk that lasts. After the first start, set DATA_THERE=1, so that it won't start empty if that disk is missing. Back it up with `out/backup --from FOLDER --to NEW_FOLDER`, and never with cp.
- ADMIN_EMAIL and ADMIN_PASSWORD add an admin. Use an address that's yours, since its mail can reset the password. If no admin can sign in, a new address adds another.
- SMTP is the mail relay's HOST:PORT, and SMTP_LOGIN is user:password@HOST if it needs a login. MAIL_FROM is the sender's address, and SITE_URL is where a mail's links lead.
