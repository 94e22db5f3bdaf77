# Reviews

## 9 January 2027, at da741bc

**Tried,** on the built server and through the page: re-elections, renames and new accounts; bringing motions back twice, through other drafts and with a double click; out-of-date forms and approvals; "Finish later" with a reload; the longest and oddest text; the years 0 and 9999; bad addresses; four approvals at once; a repeated request across a kill and restart; and 150 random runs of four meetings that replace, cancel and call off each other's decisions. None gave a panic, a wrong count, two decisions of one history in force, or closed wording to a visitor.

### Bugs
All four let something reach a trustee who stood aside. In each, the quorum is 3, Sam is the secretary, and the "complaint" is a closed motion that was carried 3 to 0 in approved minutes.

1. **"Start from its wording" gives closed words to the trustee who stood aside.**
   - Input: Bo stood aside from the complaint, which is decision 1. At a later meeting that Bo attends, Sam records a motion that replaces decision 1, presses "Start from its wording", enters a time and saves, with nobody standing aside.
   - Right: Bo still doesn't get the complaint's title or words. NOTES.md says that he never gets them "anywhere", and Bring back keeps its copy from him. README.md only excused words that are typed again, and here the app copies them.
   - Seen: the box for closed business is ticked, and Bo at once gets the title and the whole wording in the draft. Nothing warns Sam.

2. **Changing a name on the roll shows a re-elected trustee what they stood aside from.**
   - Input: Bo's first term is linked to his account, and he stands aside from the complaint. That term ends. He's re-elected with a new email address, so the admin invites him again and links the new account to a second term, also named "Bo". The complaint is hidden from that account. Sam then renames either term to "Bo Lee".
   - Right: it stays hidden. NOTES.md says so "if either term is renamed".
   - Seen: the new account gets the complaint's title, words and votes.
   - Likewise: Cy stood aside in a term that never had an account. Her second term, "Cy", is added with one, and the complaint is hidden from it. The admin removes that term, and adds it again as "Cy Lee" with the same account. She then reads the complaint, though NOTES.md says that it stays hidden from an account that's "moved to a term with another name".

3. **A secretary who stood aside can uncover the motion alone, and hide it from someone else.**
   - Input: Sam stood aside from the complaint in a term that never had an account. His second term, also "Sam", was added with his account, so the complaint is hidden from him. Flo's term was added after that, has an account, and is in no minutes. Sam makes three edits to the roll: Flo's term becomes "Sam", from 1 to 2 January 2010; his first term becomes "Samuel"; and Flo's term is put back as it was.
   - Right: it's still hidden from Sam, and Flo still reads it. The rule holds "even if they're also a secretary", and only an admin says whose a term is.
   - Seen, in three runs of three: Sam reads the complaint in the register, and Flo sees only closed business.

4. **A hidden motion's obstacle says which decision it refers to.**
   - Input: the minutes of 18 January 2027 carry one motion, "Van allowance", and are waiting for approval. On 1 February Bo stands aside from a closed motion to cancel it, which is lost.
   - Right: Bo isn't told. NOTES.md says that he sees its time and outcome, "but not which decision it refers to", and a lost motion never reaches the register.
   - Seen: his copy of February's minutes has "The motion at 18:10 refers to a decision of 18 January 2027, whose minutes have to be approved first." It's on his screen if he's a secretary, and in the server's reply if he's a trustee.

### For the owner to decide
Each was seen, and may be deliberate.

- **Should a withdrawal reach copies that already exist?** A motion is brought back to two drafts, and carried in both. The first is approved, and its wording is withdrawn because it has a home address. Approving the second publishes the same words, with no mention of the withdrawal, though rule 15 says "never again".
- **Should a copy follow a correction to the motion that it came from?** If Sam brings a motion back, and then ticks closed business on the old one, the copy stays open. If he then records that Bo stood aside from the old closed one, Bo still reads the copy. So does he if he stood aside while it was open, and both are closed afterwards, or if it was brought back a second time while its box was unticked.
- **Should a draft that was sent back be deletable?** Ann sends minutes back because the count is wrong, and a secretary deletes them. Her objection goes with no trace, though rule 12 says that no step of a sign-off is removed. A secretary who stood aside can do this to the draft that holds a complaint about them, even when there's another secretary.
- **Should a secretary's change to a term's dates need an admin?** By clearing a former trustee's last day, Sam gave their account closed business again. By backdating Ann's last day and then putting it back, he let Bo approve minutes with a complaint about Bo, which rule 6 had just refused. The book keeps no record of either change.
