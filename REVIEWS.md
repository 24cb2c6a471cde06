# Reviews

## 2027-01-09, at c9700c6
I found one bug, which is narrow but leaves a withheld name public.

### The bug: a redaction misses "İ" when its dot is a character of its own
- **Input.** A resident objects, with the comment `İpek fell. İpek has epilepsy.` The first İ is U+0130. The second is `I` and then U+0307, which looks the same, and can come from pasted text. The clerk withholds `İpek`, typed with U+0130, as identifying a pupil.
- **Right answer.** Two marks. NOTES.md says "Accents count, but not whether one was typed as a character of its own", and that a redaction covers every match. `José` does match in both forms.
- **What it did.** Today's record and a kept one both show a visitor "[withheld: identifies a pupil] fell. İpek has epilepsy." The clerk's preview misses it too. If the comment has only the second form, `İpek` and `ipek` are each refused with "That isn't in this comment". Pasting the second form as the passage works.

### For the owner to decide
I saw each of these. They're deliberate or allowed, but could hurt someone. The worst comes first.
1. **Objecting again takes an objection out of the minutes.** Dana calls "Sleep." wrong, and the clerk keeps the record and rewords it to "Rest.". Dana is asked again, and says wrong again. Her words are on today's record, but the kept one has only "1 objection that was here is no longer shown", for good. Adding a note does the same. So the usual round of rewording empties the minutes of those who keep objecting, and a resident's page never mentions kept records. This is wider than NOTES.md's first question, since she never wished it gone.
2. **A summary that names a pupil can't be taken down.** The clerk writes "Tom Reyes's epilepsy needs a nurse.", withholds the name from Dana's objection, and keeps the record. Even after that summary is emptied and deleted, the kept record has it for good. Today's has it too, as the words that she objected to, right above her mark.
3. **A clerk can blank an objection in the minutes after the meeting.** A later redaction left only marks for its name and comment. The kept record doesn't say that they came later. Lifting one likewise shows words that were withheld on the day.
4. **A name can't be withheld by itself in Chinese or Korean text.** `王小明` is refused on `我儿子王小明有癫痫`, and `김민수` leaves `김민수는` public. That follows the rule on whole words, so the clerk has to withhold the whole run.
5. **Look-alikes need redactions of their own.** `O'Brien` leaves `O’Brien` public, `555-0142` leaves `555–0142`, and `Νίκος` leaves `ΝΙΚΟΣ`. `Reyes` leaves `ℹ️Reyes`, as that emoji counts as a letter. A comment that's withdrawn and sent again has no redactions.
6. **A printout leaves out earlier wordings,** unless the reader has opened each. It says only "Reworded 1 time", without the old words or how many had confirmed and disputed them.
7. **A kept record's time names no zone.** One was headed 5:13 AM in Chicago and 8:13 PM in Tokyo. Two that are kept in the same minute have the same label.
8. **One person can be several supporters.** ann+1@ and ann+2@, both named Ann, counted as two. A resident can also take another's name, or one that shows as blank (U+3164).
9. **A disabled resident can't take an objection back,** so it stays on today's record and on every kept one.
10. **An unsent comment stays in the browser's storage after signing out.** The next person to sign in isn't shown it, but anyone at a shared computer could dig it out.
11. **Deleting a proposal that has no comments deletes its kept records,** and the question is only "Delete this proposal?".

### What else I tried
This showed nothing beyond the above. It ran on the built server, with Chromium for the pages, apart from the bad network, which was simulated.
- **Redactions:** 19 texts, with odd spaces, invisible characters, accents, ligatures, emoji and underscores. A board member's printout has only the marks.
- **Kept records:** 24 requests at once kept exactly 10. A request repeated across a kill kept one. Sending the same answer again, or saving an unchanged comment, leaves the objection there.
- **Strangers:** a visitor and a resident were refused the clerk's, the board's and the admin's calls that I tried. A kept record's id doesn't work under another proposal, and HTML in a comment is shown as text.
- **Stale screens:** a rewording under a chosen answer, and a ticked comment that's changed or withdrawn. "Take it back" on a late, lossy or absent network doesn't undo the next answer.
- **Deadlines:** editing a title leaves the deadline alone, even one that has passed, has seconds, or is in the hour that the clocks repeat.
- **Accounts:** joining with an address that's invited or taken, and starting with a resident's address as ADMIN_EMAIL.
- **Email:** 200 residents, with a kill during the wait and six addresses that the relay refused. Everyone else who was due one got just one, after ten minutes.
- **Size:** with 3,000 longest objections, each redacted once, every call that I timed took under a second. The record's page took under 3 s to open with 500, and 11 s with 3,000.
