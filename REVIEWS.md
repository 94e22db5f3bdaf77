# Reviews

**Still open:** bugs 4, 8 and 9. Bugs 1, 2, 5, 6 and 7 are fixed. So is the leak in bug 3, though the complaint there is still hidden from Flo, which is an open question in NOTES.md. The owner has settled all the questions below, and README.md gives the answers as limits.

## 9 January 2027, at da741bc

**Tried,** on the built server and through the page: re-elections, renames and new accounts; bringing motions back twice, through other drafts and with a double click; out-of-date forms and approvals; "Finish later" with a reload; the longest and oddest text; the years 0 and 9999; bad addresses; four approvals at once; a repeated request across a kill and restart; and 150 random runs of four meetings that replace, cancel and call off each other's decisions. None gave a panic, a wrong count, two decisions of one history in force, or closed wording to a visitor.

### Bugs
All four let something reach a trustee who stood aside. In each, the quorum is 3, Sam is the secretary, and the "complaint" is a closed motion that was carried 3 to 0 in approved minutes.

1. **"Start from its wording" gives closed words to the trustee who stood aside.**
   - Input: Bo stood aside from the complaint, which is decision 1. At a later meeting that Bo attends, Sam records a motion that replaces decision 1, presses "Start from its wording", enters a time and saves, with nobody standing aside.
   - Right: Bo still doesn't get the complaint's title or words. NOTES.md says that he never gets them "anywhere", and Bring back keeps its copy from him. README.md only excused words that are typed again, and here the app copies them.
   - Seen: the box for closed business is ticked, and Bo at once gets the title and the whole wording in the draft. Nothing warns Sam.

2. **Changing a name on the roll shows a re-elected trustee what they stood aside from.**
   - Input: Bo's first term is linked to his account, and he stands aside from the complaint. That term ends. He's re-elected with a new email address, so the admin invites him again and links the new account to a second term, also named "Bo". The complaint is hidden from that account. Sam then renames either term to "Bo Lee".
   - Right: it stays hidden. NOTES.md says so "if either term is renamed".
   - Seen: the new account gets the complaint's title, words and votes.
   - Likewise: Cy stood aside in a term that never had an account. Her second term, "Cy", is added with one, and the complaint is hidden from it. The admin removes that term, and adds it again as "Cy Lee" with the same account. She then reads the complaint, though NOTES.md says that it stays hidden from an account that's "moved to a term with another name".

3. **A secretary who stood aside can uncover the motion alone, and hide it from someone else.**
   - Input: Sam stood aside from the complaint in a term that never had an account. His second term, also "Sam", was added with his account, so the complaint is hidden from him. Flo's term was added after that, has an account, and is in no minutes. Sam makes three edits to the roll: Flo's term becomes "Sam", from 1 to 2 January 2010; his first term becomes "Samuel"; and Flo's term is put back as it was.
   - Right: it's still hidden from Sam, and Flo still reads it. The rule holds "even if they're also a secretary", and only an admin says whose a term is.
   - Seen, in three runs of three: Sam reads the complaint in the register, and Flo sees only closed business.

4. **A hidden motion's obstacle says which decision it refers to.**
   - Input: the minutes of 18 January 2027 carry one motion, "Van allowance", and are waiting for approval. On 1 February Bo stands aside from a closed motion to cancel it, which is lost.
   - Right: Bo isn't told. NOTES.md says that he sees its time and outcome, "but not which decision it refers to", and a lost motion never reaches the register.
   - Seen: his copy of February's minutes has "The motion at 18:10 refers to a decision of 18 January 2027, whose minutes have to be approved first." It's on his screen if he's a secretary, and in the server's reply if he's a trustee.

### For the owner to decide
Each was seen, and may be deliberate.

- **Should a withdrawal reach copies that already exist?** A motion is brought back to two drafts, and carried in both. The first is approved, and its wording is withdrawn because it has a home address. Approving the second publishes the same words, with no mention of the withdrawal, though rule 15 says "never again".
- **Should a copy follow a correction to the motion that it came from?** If Sam brings a motion back, and then ticks closed business on the old one, the copy stays open. If he then records that Bo stood aside from the old closed one, Bo still reads the copy. So does he if he stood aside while it was open, and both are closed afterwards, or if it was brought back a second time while its box was unticked.
- **Should a draft that was sent back be deletable?** Ann sends minutes back because the count is wrong, and a secretary deletes them. Her objection goes with no trace, though rule 12 says that no step of a sign-off is removed. A secretary who stood aside can do this to the draft that holds a complaint about them, even when there's another secretary.
- **Should a secretary's change to a term's dates need an admin?** By clearing a former trustee's last day, Sam gave their account closed business again. By backdating Ann's last day and then putting it back, he let Bo approve minutes with a complaint about Bo, which rule 6 had just refused. The book keeps no record of either change.

## 9 January 2027, a second review, at 371c0db

**Tried,** on the built server and with real keys and clicks in Chromium: half-filled fields; forms that someone else changes meanwhile; printing, sorting and a phone's screen; signing out, and losing access with a page open; wrong links, repeated and withdrawn invitations, and two admins who demote each other at once; restarts with another ADMIN_EMAIL; a data file that's cut short, altered, emptied or in use; and 480 motions with a roll of 170. None gave a panic, lost a saved change or sent closed wording to a visitor. The only slow page was "What changed" between two wordings of 5,000 one-letter words, at about 20 seconds. Prose and price lists of that length took under 2.

### Bugs
These are numbered on from the four above, which are still open. The quorum is 3, Sam is the secretary, and the "complaint" is a closed motion that was carried 3 to 0.

5. **A name that's typed under "Stood aside" but not picked from the list is dropped, so that trustee reads the closed motion.**
   - Input: Ann, Bo, Cy and Di arrive at 18:00, and Bo leaves at 18:20. Sam records a complaint about Bo at 18:30 and ticks closed business. He types "Bo" under "Stood aside over a conflict of interest", presses Tab, enters 3 for and saves.
   - Right: Bo is saved as standing aside, or the form is refused, as it is for text that's left under "Earlier decision". When Sam saves, the field reads "Bo", above "3 may vote: Ann, Cy and Di. The motion is carried."
   - Seen: it's saved with no warning and with nobody standing aside. Bo at once gets its title, words and votes, and may approve those minutes although Ann is able to.

6. **A secretary who stood aside can erase the complaint's votes, and overturn it.**
   - Input: Ann, Bo, Cy and Sam, who is also a trustee, arrive at 18:00. The admin records a complaint about Sam at 18:30, from which he stands aside. In the draft, Sam marks Cy out at 18:20, presses "Clear those votes", and submits.
   - Right: he's refused, as he is if he edits the motion. NOTES.md says that "another has to edit or remove it".
   - Seen: the votes are gone, and "Carried" becomes "No quorum". Ann is shown no sign that there was a count, and once she approves there's no decision. Putting Cy's times back leaves the motion uncounted. An admin who stood aside can also make it "No quorum", by raising the draft's quorum to 4.

7. **An account that was linked to the wrong term goes on counting as that trustee's after the link is corrected.**
   - Input: Bo has an ended term with no account, and a current one. Only he and Flo have trustees' accounts. The admin links Flo's account to Bo's current term by mistake, replaces it with Bo's, and links Flo's to her own term. Bo, Cy, Di and Flo then meet, Bo stands aside from a complaint about him, and Sam submits the minutes.
   - Right: Flo reads the complaint, and only she may approve, by rule 6. NOTES.md says that a term counts as its last account's "until an admin links another to it", and hers was never linked to the ended term.
   - Seen: Flo, who voted on it, is told "You stood aside from this", and gets no title, words or votes. Bo approves the minutes.
   - Likewise, if Bo has only one term: the admin corrects the link to an account that Bo has been invited to, and Flo reads the complaint. The admin withdraws that invitation, and it's hidden from her.

8. **A register that's printed during a search passes for the whole register.**
   - Input: three decisions are in force. A visitor searches for "mileage", which matches one, and prints.
   - Right: the sheet says that it shows only what matches, since its reader can't otherwise tell.
   - Seen: it has "Register of standing decisions", "As of today", "In force (1)" and that decision, and nothing about a search.

9. **A half-typed time is called invalid, but the arrival is saved at another time.**
   - Input: at 06:51 on the day of the meeting, in a browser with a 12-hour clock, Sam types 06:00 under "Arriving or leaving at", leaves out AM or PM, and presses "Mark everyone in".
   - Right: nothing is saved, as on any other day. Only a blank field means now.
   - Seen: a message says "Please enter a valid value", and all five are saved as arriving at 06:51.

### For the owner to decide
Each was seen, and may be deliberate.

- **Should late minutes leave a replaced rule in force?** December's approved minutes replace "Mileage is 40p" with 50p. October's are written late, and had replaced it with 45p, which NOTES.md has recorded as a new decision. The register then has both 45p and 50p in force, until the board votes again. As of 1 November it has both 40p and 45p, and nothing can correct that.
- **Should anything warn that a secretary's term isn't linked to their account?** If Sam is on the roll with no link, he reads a complaint that he stood aside from. Accounts shows him as "Active", where it would show a trustee as "Not linked to the roll".
- **Should punctuation tell two names apart?** "Pat O'Neil" stood aside from a complaint, and was re-elected as "Pat O’Neil", with a phone's curly apostrophe and a first account. That account reads the complaint. Those two names can also be on the roll at once, as can "J. R. Lee" and "J.R. Lee", though NOTES.md says "whatever its case, spacing or invisible marks".
- **Should signing out warn about a motion that was left with "Finish later"?** It's erased without a question, and neither the page nor NOTES.md says that it will be. Until then, its title and wording are printed at the foot of the minutes.
- **Should the sign-off show which account approved?** As README.md warns, an admin can invite a second "Ann", link it to her term, approve minutes that they wrote, and put the link back. The minutes say "Approved by Ann" for good.
