# Reviews

## 2027-01-09, at c9700c6
I found one bug, which is narrow but leaves a withheld name public.

### The bug: a redaction misses "İ" when its dot is a character of its own
- **Input.** A resident objects, with the comment `İpek fell. İpek has epilepsy.` The first İ is U+0130. The second is `I` and then U+0307, which looks the same, and can come from pasted text. The clerk withholds `İpek`, typed with U+0130, as identifying a pupil.
- **Right answer.** Two marks. NOTES.md says "Accents count, but not whether one was typed as a character of its own", and that a redaction covers every match. `José` does match in both forms.
- **What it did.** Today's record and a kept one both show a visitor "[withheld: identifies a pupil] fell. İpek has epilepsy." The clerk's preview misses it too. If the comment has only the second form, `İpek` and `ipek` are each refused with "That isn't in this comment". Pasting the second form as the passage works.

### For the owner to decide
I saw each of these. They're deliberate or allowed, but could hurt someone. The worst comes first.
1. **Objecting again takes an objection out of the minutes.** Dana calls "Sleep." wrong, and the clerk keeps the record and rewords it to "Rest.". Dana is asked again, and says wrong again. Her words are on today's record, but the kept one has only "1 objection that was here is no longer shown", for good. Adding a note does the same. So the usual round of rewording empties the minutes of those who keep objecting, and a resident's page never mentions kept records. This is wider than NOTES.md's first question, since she never wished it gone.
2. **A summary that names a pupil can't be taken down.** The clerk writes "Tom Reyes's epilepsy needs a nurse.", withholds the name from Dana's objection, and keeps the record. Even after that summary is emptied and deleted, the kept record has it for good. Today's has it too, as the words that she objected to, right above her mark.
3. **A clerk can blank an objection in the minutes after the meeting.** A later redaction left only marks for its name and comment. The kept record doesn't say that they came later. Lifting one likewise shows words that were withheld on the day.
4. **A name can't be withheld by itself in Chinese or Korean text.** `王小明` is refused on `我儿子王小明有癫痫`, and `김민수` leaves `김민수는` public. That follows the rule on whole words, so the clerk has to withhold the whole run.
5. **Look-alikes need redactions of their own.** `O'Brien` leaves `O’Brien` public, `555-0142` leaves `555–0142`, and `Νίκος` leaves `ΝΙΚΟΣ`. `Reyes` leaves `ℹ️Reyes`, as that emoji counts as a letter. A comment that's withdrawn and sent again has no redactions.
6. **A printout leaves out earlier wordings,** unless the reader has opened each. It says only "Reworded 1 time", without the old words or how many had confirmed and disputed them.
7. **A kept record's time names no zone.** One was headed 5:13 AM in Chicago and 8:13 PM in Tokyo. Two that are kept in the same minute have the same label.
8. **One person can be several supporters.** ann+1@ and ann+2@, both named Ann, counted as two. A resident can also take another's name, or one that shows as blank (U+3164).
9. **A disabled resident can't take an objection back,** so it stays on today's record and on every kept one.
10. **An unsent comment stays in the browser's storage after signing out.** The next person to sign in isn't shown it, but anyone at a shared computer could dig it out.
11. **Deleting a proposal that has no comments deletes its kept records,** and the question is only "Delete this proposal?".

### What else I tried
This showed nothing beyond the above. It ran on the built server, with Chromium for the pages, apart from the bad network, which was simulated.
- **Redactions:** 19 texts, with odd spaces, invisible characters, accents, ligatures, emoji and underscores. A board member's printout has only the marks.
- **Kept records:** 24 requests at once kept exactly 10. A request repeated across a kill kept one. Sending the same answer again, or saving an unchanged comment, leaves the objection there.
- **Strangers:** a visitor and a resident were refused the clerk's, the board's and the admin's calls that I tried. A kept record's id doesn't work under another proposal, and HTML in a comment is shown as text.
- **Stale screens:** a rewording under a chosen answer, and a ticked comment that's changed or withdrawn. "Take it back" on a late, lossy or absent network doesn't undo the next answer.
- **Deadlines:** editing a title leaves the deadline alone, even one that has passed, has seconds, or is in the hour that the clocks repeat.
- **Accounts:** joining with an address that's invited or taken, and starting with a resident's address as ADMIN_EMAIL.
- **Email:** 200 residents, with a kill during the wait and six addresses that the relay refused. Everyone else who was due one got just one, after ten minutes.
- **Size:** with 3,000 longest objections, each redacted once, every call that I timed took under a second. The record's page took under 3 s to open with 500, and 11 s with 3,000.

## 2027-01-09, again, at 98d6de8
This looked where the review above didn't. I found three bugs, all in how the page draws things, and no wrong count or lost data.

### Bug 1: one resident's comment can draw over another's objection
- **Input.** Ann joins, and then Bo. Ann's comment is "Our bus already comes at 6:10, and my son can't get up any earlier." Bo's is `("i" + "\u0304" * 40) * 120`, in Python's notation, which is 4,920 characters of letters with stacked accents. The form takes it. Both are put under one summary, and say wrong.
- **Right answer.** Bo's words stay in their own space. Rule 9 says that everyone sees Ann's words, and no resident should be able to deface another's.
- **What it did.** Bo's accents made a dark block over Ann's line and his own name, so that hers was barely legible on the record in its print layout. On the desk, the block covered Bo's name and Ann's "Withhold words". With 30 of U+030C on each of 160 letters, it covered part of her words on a kept record. Which accents stack depends on the reader's fonts. The clerk can clear it from the record by withholding Bo's whole comment.

### Bug 2: an Arabic comment with an English word in it is shown out of order
- **Input.** A resident objects, with the comment `أنا لا أؤيد اقتراح Lincoln لأن الحافلات تتأخر.` That's "I don't support the Lincoln proposal, because the buses run late."
- **Right answer.** It reads from the right: the first four words, then Lincoln, then the last three. The spec promises the board the full words of the misheard, and a school's name in English is ordinary in such a comment.
- **What it did.** The first four words are left of Lincoln, and the last three are right of it. So from the right it reads "because the buses run late Lincoln I don't support the proposal", with the full stop first. That's so on today's record, a kept one, the desk and the author's own page.

### Bug 3, a small one: the sign-in that an email leads to has two headers
- **Input.** Open `/proposals/ID/my-comment` while signed out, which is where the link in a request to rate leads.
- **Right answer.** The site's header, once.
- **What it did.** A second "Did We Hear You Right?" header is drawn under the proposal's tabs, above the form. A resident who is on the desk's address gets it too. Signing in works.

### For the owner to decide
I saw each of these. They're deliberate or allowed, but could hurt someone. The worst comes first.
1. **A clerk can change which summary leads the minutes, and then undo the moves.** "Against." has 3 confirmed supporters, and "For." has 1. The clerk moves the three under "For.", keeps the record, and moves them back. The kept record has "For." first, and "Against." with 0 and "No comments", for good. Today's has 3 and 1 again, and neither says that anyone was moved. Their answers count again, so no email is due.
2. **Fixing a typo undoes a redaction, and the desk still calls it withheld.** The clerk withholds "Tom Reyes has epilepsey". Its author corrects the spelling, and objects to their next summary. The whole sentence is then public. The desk lists the passage as "Withheld by …", with no sign that it now matches nothing.
3. **A clerk can erase a summary's history.** They put its comments under a new summary, and delete the empty one, which doesn't ask. The record then has no "Reworded 1 time", and no trace that 3 had confirmed other words. Objections do stay.
4. **The order of objections can give away a withheld name.** They're listed in the order that their authors joined. With Ann, Bo, Cy and Di on one proposal, another had Ann, a mark, Cy and Di.
5. **An invisible character can clear a summary's ratings.** Saving "Against." again with a soft hyphen in it, as pasted text may have, cleared all three. The old and new wordings look the same.
6. **More spellings slip past a redaction.** `Reyes` leaves `Reyesʼs` (U+02BC) and `Ｒｅｙｅｓ` public. `محمد` leaves `ومحمد`, which is "and Muhammad", as Arabic joins "and" to the next word.
7. **A request to rate is dropped if mail is down for three days.** After a 73-hour outage, none came in the next hour, and by Stet's guide the job has been given up. After a 6-hour one, it came.

### What else I tried
This showed nothing beyond the above. It ran on the built server, with Chromium for the pages, apart from the timing of email, which was simulated.
- **Saved data:** data from the builds at a849c09, 732d031 and c9b4685 opens with the same counts, and can be kept. Each of those builds then refuses it. A log that's cut short or has a flipped bit is refused, and so is a second server on one folder. A linked folder works.
- **The desk:** a dialog keeps its typing and its focus while answers reorder the summaries under it. With 500 comments, I searched, selected across pages, summarized 450 and split off 151, each in under 2 s. A menu of 63 summaries works at a phone's width.
- **Typing:** an overlong comment is refused and not cut. Drafts stay with their own proposal. Typing outlasts a reload, the deadline and a session's end. A chosen "Fair" isn't sent for new words at the first press.
- **Losing access:** an open desk or a board member's full view goes within 3 s of a demotion, as does the full view when they're disabled. Back shows nothing private after signing out. An invitation's link works once.
- **Odd input:** deadlines in the years 27, 2727, 9999 and 20277, and in the hour that the clocks skip. `%SCRIPTS%`, `</script>` and NUL in a title or a comment, 13 more texts to redact, and ten kept records open in one browser.
- **Email:** with a new summary every four minutes, no resident's email is held up by the later ones.
