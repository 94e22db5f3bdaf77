# Minutes and Standing Decisions

A charity board's minute book, written in Stet. The secretary records who came and went, and each motion with its votes. The app works out who could vote, whether there was a quorum and what was carried. A motion that had no quorum can be brought back to a later meeting without being typed again. When a trustee approves the minutes, their decisions enter a public register, which shows what's in force, what's still to come and what became of the rest, today or as of any other day. A decision can have a first day, a last day and a review day, and the board has a list of those that are due for review. NOTES.md has the rules, and any open questions. REVIEWS.md has the known bugs.

## Starting it
    ADMIN_EMAIL=you@example.com ADMIN_PASSWORD=… stet run    # serves http://127.0.0.1:8080, and prints any mail
    stet prove
    stet test --scripts    # needs Node 22.15 or later, Chromium and Python 3

1. Sign in as the admin. Under **Accounts**, invite a secretary and at least one trustee. The admin is trusted, so should be someone other than the secretary.
2. Under **Trustees**, put the board on the roll, and link each account to its trustee.
3. Under **Meetings**, set the board's quorum. The secretary can then record a meeting, and submit it for that trustee to approve.

With no settings, it starts with an empty register and no accounts.

## What's proved
These hold for every mutation, and are also checked on every save (src/state.stet):
- Saved votes and abstentions add up to the trustees who had arrived, hadn't left and didn't stand aside.
- Saved minutes are in order of time, so who could vote goes by the clock. Nobody arrives who is already in the room, or leaves who isn't. The order of entries within one minute is only tested.
- A meeting's date and each motion's first day, review day and last day are in that order. A one-off has none of them, and a cancellation has at most a first day.
- Each decision comes from a motion that had a quorum and its majority, in approved minutes, and has that motion's first and last days. Every motion that approved minutes carried is in the register.
- Only a secretary or an admin changes the roll or what the minutes say, and only an admin changes which account is linked to a term.
- Terms with the same name are taken for one person's.
- Nobody changes the votes or the outcome of a motion that's hidden from them, or who could vote on it, or takes it out of its minutes.
- Only an admin sets the board's quorum or changes a meeting's. A meeting that a secretary adds has the board's.
- Minutes are approved only by a trustee's account whose term is running that day, and that isn't one of their authors. Only a serving trustee, a secretary or an admin can make them a draft again.
- Any account that changes what minutes say, even one word, is listed as an author, and is never taken off that list. A draft shows the names on the roll, and changing those doesn't make someone an author.
- Minutes are only submitted or approved once the time of each entry has come.
- Each submission has a new revision, and no step of the sign-off is edited or removed.
- Wording is only withdrawn by someone who may read the book, and only an open decision's. A withdrawal is never edited or removed.
- Minutes are only approved if every decision that they refer to is then in the register.
- What submitted minutes say doesn't change until they're a draft again. Approved minutes and saved decisions are never edited or removed.

None of that stops a draft from being deleted. Someone from whom one of its motions is hidden only succeeds if every enabled secretary and admin has a motion hidden from them there (src/meetings.stet).

An approval only succeeds at the revision that its request names, and is signed with the name of the approver's account (src/approval.stet). That the page names the revision which they read is only tested. A withdrawal that succeeds is saved for the decision that was named, with the time, the account's name and the reason (src/withdrawal.stet).

Approved minutes are sent as they were saved, with just the trustees who could vote on each motion, and never show words from a draft (src/minutes.stet). Whatever is changed later, they read the same to everyone on the board, apart from any motion that's hidden from the reader, and what they're told about why (src/permanence.stet). That includes the title of whatever a motion replaced, or would have. That second proof leaves out minutes that an earlier release approved while a failed motion's target wasn't in the register. Those show "A motion that isn't in the register", until it's entered there.

The register's queries agree with the saved decisions (src/register.stet):
- As of any day, the list has once each decision that had been made by then, and no other, with the latest meeting's first.
- A decision's days are sent as exactly those on which it's in force by the rules in NOTES.md. It's in force, still to come or past accordingly, and with the right reason for being past (src/standing.stet).
- What it replaces or cancels, and the first to take effect of those that end it, are sent with the right number and dates.
- A decision's history has every decision that's linked to it, even one that was called off, and no other, in order of number. That this is the order in which they were made is checked on every save.

The rules for what's in force also guarantee this (src/continuity.stet):
- On any day, at most one decision of a history is in force. None is in force outside its own days or before its meeting, and a one-off or a cancellation never is.
- What was in force on a day is the same whether or not later meetings are counted, and doesn't change when their decisions are added. That new decisions get higher numbers than old ones is only tested.

Due for review has just the decisions in force today whose review day has passed or is at most 60 days away. It leaves out any that an approved replacement or cancellation is going to end, and any that's hidden from the reader. They're in order of that day and then of number, and marked overdue once it has passed (src/reviews.stet).

An outsider is a visitor, or a trustee's account that isn't linked to a term which is running, such as a former trustee's.
- Whichever day they choose, what the register's queries send an outsider depends only on the saved decisions and the words that are published now. Closed or withdrawn wording, the reason for a withdrawal, review days, notes, drafts, attendance, the roll and people's names make no difference, even to a refusal (src/secrecy.stet).
- An outsider gets no words or votes for a closed or withdrawn decision, can't tell one kind from the other, and gets no review day and no link to any minutes. They do get the words and votes of the rest, and every decision's first and last days. The board gets all of that, but for what follows, and who withdrew any wording, when and why (src/register.stet).
- An outsider who asks for minutes, the list of meetings, the roll or what's due for review is refused, in the same words whatever the book holds. So is one who asks who may approve minutes, or which are waiting for them (src/approval.stet).

A closed motion is hidden from whoever stood aside from it, or from closed business that it's a copy of (src/access.stet). An account's terms are those that it was the last to be linked to, even if they've been removed, and any others that have been taken for the same person's. Whatever is hidden from an account stays hidden when a term is renamed, given other dates, unlinked, removed, or added without an account (src/roll.stet). What happens when an account is linked, or its invitation is withdrawn, is only tested. While a motion is hidden from an account:
- Minutes at any stage give that account none of the motion's title, words, votes or review day, and no wording where another motion refers to it. Nor do the decisions that the motion form offers. They hide no other motion (src/minutes.stet, src/succession.stet). This doesn't cover the messages that say why minutes can't be submitted or approved yet, which can give the date of the decision that it refers to.
- The register gives it what a visitor gets for that decision, as of any day.
- That account is refused permission to move the meeting later, if trying dates could tell it the motion's review day. That a change of date asks for this permission is only tested.
- The function that decides who may approve or send back minutes only allows such an account if every trustee who is able to has a conflict there too. Who is able, and that both steps ask that function, are only tested.

One function alone can read a saved wording, and it gives closed or withdrawn ones only to a caller who has been admitted to the book, and from whom they aren't hidden.

Adding or editing a motion saves its words as closed exactly when the request has the box ticked, and leaves all other wording alone (src/motions.stet). A form that was opened before the box was ticked is refused. A note is always saved as closed, and no other export can seal a wording, but for bringing a motion back. That the page sends the tick is only tested.

When a motion is brought back (src/motions.stet):
- It had no quorum, and its copy is in a draft with a later date. The copy has the chosen time, and the same title, wording, majority, effect, earlier decision and days, except that a first day before the new meeting's date is left blank. It's closed business if the old one is.
- The copy is uncounted, nobody stands aside from it, and the register is as it was. So, by the rule above for every decision, it becomes one only by a vote with a quorum, in approved minutes.
- No other meeting or wording changes, so the minutes that it came from are as they were.
- The old motion wasn't hidden from whoever brought it back, and the copy is hidden from every account that the old one was hidden from at that moment.

When a closed motion is added or edited, it's hidden from every account that the motions whose wording it started from are hidden from at that moment. No edit takes anyone off the list of those whom either kind of copy is kept from (src/motions.stet). That the page names those motions, that a copy is still kept from them if its original has gone before it's saved, and that it stays hidden when its minutes are otherwise changed or approved, are only tested.

Apart from that, the proofs about closed and withdrawn wording each cover one motion, and not the same words in another.

The proofs trust Stet's store and sign-in, and say nothing of a call that panics or never ends, or of how long a reply takes.

## What's checked on every save, and tested
- No motion is in the register twice.
- A decision is only ended by one that was made later, going by the date, the time and the order of the minutes. It's ended a second time only by a motion that was made and approved after its replacement was called off. A cancellation is never ended.
- Nobody is in the minutes outside their term.
- Every motion and note has its wording. The register's proofs would let a decision that had lost its words pass for closed business.

## What's only tested
- Everything on the page, and how a draft's or submitted minutes are sent to it.
- Which day and time it is in London.
- That a motion is saved with the days that were typed, and that a refusal of its days gives the right reason.
- That bringing a motion back is refused by just what would refuse it if it were typed, and that an open one comes back open, unless its very words have been withdrawn.
- That whoever approves was at the meeting, unless nobody who was there and may approve is able to.
- That a link which has been replaced hides nothing, and that nothing else is hidden from an account by mistake. src/roll_model.tests changes the roll at random, and compares who reads a complaint with a plain model.
- That someone from whom a motion is hidden can still make the changes that leave its vote alone.
- That the roll has nobody twice at once, which it can only tell by their name.
- That each route refuses the roles that it isn't for, so that only an admin invites, disables or enables anyone, and that the routes which aren't named above don't give closed wording away.
- That a valid motion or approval is accepted. src/model.tests drafts, corrects and approves three meetings in random orders, bringing motions back as it goes, and the server has to accept and offer just what a plain model does. src/day_model.tests compares the register with a model that lives through each day in turn.
- That books which earlier releases saved still open, with every decision standing as before (test/old_book.py, test/book_without_days.py, test/book_by_name.py).
- Screens that are out of date, people acting at once, lost replies and restarts.

## What it takes on trust
- An admin invites trustees and links their accounts, so could make a second account and approve minutes with it, and trustees couldn't tell. That's why the admin shouldn't be the secretary. An earlier release let secretaries invite and link, so after an upgrade, check each address under **Accounts**.
- A secretary enters each term's dates, which decide whether a linked account may read the book and approve minutes. Changing them needs no admin, and the book keeps no record of it.
- An admin enters the quorum. The proofs go by that figure, whatever the governing document says.
- A re-elected trustee is recognised by their account, or by a name that one of their terms has when the new one is added or renamed. One who comes back with neither is taken for a new person, and an exact namesake for the same one. Renaming a term never undoes that.
- Any admin can demote or disable the others, and so become the only one who could delete a draft. An admin can also uncover what's hidden from them, by linking another account in place of their own.
- Nothing notices a secret that's typed into an open motion. The trustee who approves is told which motions will be published, and the wording can be withdrawn later, though not from anyone who has already read it.
- Nothing notices closed business that's typed again in a note, in another motion or in a reason for sending minutes back, where a trustee who stood aside would read it. Nor does anything notice a review day that's written in a motion's wording.
- Closed business isn't encrypted in the data folder or its backups.

## Limits
- **A link that's only taken off still counts,** since that may be a re-election, and so does one whose term is removed. To correct a wrong link, link the right account in its place: to the same term, or to the removed one once it's added again.
- An earlier release copied a link to the trustee's other terms that had none, and such a copy looks just like a link that was taken off. If it's wrong, link the right account to that term for a moment, and then move it back.
- A copy is separate once it's saved, so closing the original, or recording that someone stood aside from it, doesn't change the copy. Unticking a copy's box for closed business shows its words as for any open motion. One that an earlier release started from closed wording counts as typed.
- Withdrawing a decision's wording leaves any existing copy open, and approving that copy publishes it.
- A draft that was sent back can be deleted, and its authors and its sign-off go with it.
- Minutes that are written late can't replace a decision that later, approved minutes have ended. Their motion is a new decision, so two rules that conflict may be in force until the board votes again, and earlier days can't be corrected.
- Nothing warns that a secretary's or an admin's term isn't linked to their account. Until it is, they read what they stood aside from.
- Punctuation tells two names apart, so "O'Neil" and "O’Neil" are different people, as are "J. R. Lee" and "J.R. Lee".
- Signing out erases a motion that was left with "Finish later", without asking. Until then it's shown, and printed, at the foot of the minutes.
- The sign-off shows the name of whoever approved, and not which account they used.

## Reading the code
- share/ works out votes and attendance, for both the server and the page.
- src/ is the server. Start with book.stet for the data, state.stet for its rules, access.stet for who may see what and standing.stet for what's in force. secrecy.stet, permanence.stet and continuity.stet hold only proofs. package.stet limits what it can reach.
- site/ is the page, which starts in site/src/app.stet.

The page uses Stet's look, data_table, diff_view, dialog, menus, tabs, toasts, tooltips and combobox. It leaves out data_table for the register, whose entries are paragraphs to read, and for the drawing of who could vote. A motion is brought back with a plain select and not a combobox, since there are only ever a few drafts. It leaves out shortcuts, since no screen has enough commands to need them.

## Putting it online
Stet's pages are experimental, and `stet doc KNOWN.pages` lists their known bugs.

For a hosting service, run `stet release --verify --target x86_64-linux-gnu` and then `stet deploy docker`, which adds a Dockerfile and out/backup. Ship everything in out/, and give it these settings. `stet doc DEPLOY BACKUPS` has the rest.
- HOST=0.0.0.0 serves other machines, and PORT is 8080 by default. HOSTS lists the names that people call it by, separated by commas, such as notes.example.com or a router's nas.lan or nas.fritz.box. The server refuses any other, apart from an address or a local name such as localhost.
- STET_BEHIND_PROXY=https says that a proxy in front of it handles TLS. With no proxy, as on a local network, set it to `none`. Passwords and cookies then travel unencrypted.
- DATA is the folder that it saves in, which has to be on a disk that lasts. After the first start, set DATA_THERE=1, so that it won't start empty if that disk is missing. Back it up with `out/backup --from FOLDER --to NEW_FOLDER`, and never with cp.
- ADMIN_EMAIL and ADMIN_PASSWORD add an admin. Use an address that's yours, since its mail can reset the password. If no admin can sign in, a new address adds another.
- SMTP is the mail relay's HOST:PORT, and SMTP_LOGIN is user:password@HOST if it needs a login. MAIL_FROM is the sender's address, and SITE_URL is where a mail's links lead.
