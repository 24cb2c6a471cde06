# Notes

## Open questions
- **Should the form offer a resident their earlier note?** After a rewording or a move, its note field starts empty, as it always has. So someone who objects again without typing the same note takes it off the minutes for good. They're told so before they send it, and the old note is on the same page to copy. Filling it in would keep more notes in the minutes, but would also put an old note under new words unless they cleared it.

## Rules that always hold
Who may do what:
- A **visitor** or a **board member** reads the proposals and their public records, and changes nothing, apart from a comment that they sent as a resident. A board member can also open an objection that has words withheld.
- A **resident** is anyone who confirms an email address. They also send comments, and rate the summaries over them.
- A **clerk** posts proposals, reads every comment, writes summaries and puts comments under them, makes and lifts redactions, and keeps records for the minutes.
- An **admin** counts as a clerk, and alone manages accounts. They can disable a resident, who then can't answer or take an answer back.

What must be true:
1. Only I can write, change or withdraw my comment, and only before the deadline.
2. Only a resident can send a comment, and each has at most one on a proposal.
3. Only a clerk can change a proposal or a summary, or put a comment under a summary.
4. Only I can give, change or take back my rating.
5. I can rate only the summary that holds my own comment, as it's worded now.
6. Rewording a summary clears its ratings, and its earlier wording stays with it.
7. Every comment is in exactly one count: confirmed, disputed, unanswered or not yet summarized.
8. Silence never counts as agreement. I'm counted as confirmed or disputed only for the words that are over my comment now.
9. If I object, by saying partly fair or wrong, everyone sees my name, words, verdict and note under the summary that holds my comment now, with a mark in place of anything that's withheld. That lasts until I answer again, take it back, or change or withdraw my comment. Nothing that a clerk or an admin does takes it off the record.
10. Unless I have an objection standing, nobody but me and the clerks can read my comment, or see my name or my answer.
11. Once my comment is summarized, a clerk can move it only to another summary, so I can object for as long as I can sign in.
12. A comment is never under a missing summary.
13. Each change to a proposal's title, description or deadline, made while it has a comment, adds to its public history: when, and what each changed part was before. Nobody can edit or remove an entry, short of deleting a proposal that has no comments.
14. What's withheld from my comment, note or name reaches nobody but me, the clerks and, while my objection stands, the board.
15. A redaction never hides that I objected. Each of my words is on the record, or under a mark with a reason.
16. Only a clerk can make or lift a redaction, and neither changes what I wrote or how I'm counted.
17. A kept record's summaries, their order and its counts are always those of the moment when it was kept. Nobody can delete one, short of deleting a proposal that has no comments.
18. Only a clerk can keep a record, and that changes nobody's comment, answer or count.
19. While I go on objecting, I stay on every kept record that had me, with the verdict that I had then.
20. A note that I've replaced, or an objection that I've ended, is on no record.
21. Nothing that another resident types can cover my words.

## Other rules
- "Partly fair" counts as disputed, just as "wrong" does.
- A confirmed supporter is someone who says that the summary is fair to their comment. It isn't a vote on the proposal.
- Rating doesn't close. A resident can answer the latest wording, or take an answer back, after the deadline too.
- A summary needs splitting if someone calls it fair and someone calls it wrong. With any other dispute, it needs rewriting.
- The record lists summaries by confirmed supporters, most first. Ties stay in the order that they were written.
- Before a resident objects, they're told what will be public, for how long, and that the clerk may withhold passages from the public, though not from the board. They're also told that it may be kept for the minutes, and what takes it off. While an earlier objection stands, their page says above the question that it's public, and lets them take it back.
- The record and the desk show each run of blank lines in a comment or a note as one. A line with only spaces, of any kind, is blank. If over 60 lines are left, they're shown as one paragraph. No word is dropped, and what's saved and what its author sees stay as typed.
- A name, comment, note or summary is cut off just outside its own lines, so a tall stack of accents or a letter that's wider than the page is only partly drawn. Ordinary accents are whole, and what's saved stays as typed.
- Wherever one is shown or typed, each paragraph runs in the direction of its first letter. Marks, what's under them, and a label such as "What the summary missed" don't count. A proposal's description is treated in both of these ways too.
- Changing a comment returns it to "not yet summarized", and removes its rating. Withdrawing it removes it from every count.
- A moved comment is unanswered. If it's moved back to the same wording before its author answers again, their rating counts again, so an earlier objection is a dispute again.
- An objection to a wording that's no longer over the comment is an *earlier objection*, even if the new one reads the same. It's counted as unanswered. The record shows it after the disputes, with the words objected to, even if their summary has been deleted, and never folds it away. The desk shows it too, but doesn't go by it for advice.
- Today's record shows only a resident's latest answer, and once.
- A cleared rating is never counted, and a cleared "fair" stays private. An earlier wording still says how many had confirmed and disputed it.
- Changing only a summary's spacing isn't a rewording, and is ignored. That covers no-break and zero-width spaces, but not parting or joining words. Changing it back to an earlier text is one.
- A resident is emailed about ten minutes after their summary was last written, reworded or swapped, unless they've answered by then.
- Someone who is given another role keeps their comments, and can still change, withdraw and answer for them. So a new clerk can confirm their own summary.
- A clerk can move a deadline to any future time, which may reopen comments. If they edit a proposal's words, it says when, except on a record that has the history's notice.
- A proposal's history is at the end of its record, oldest first, and a notice at the top leads to it. Saving with nothing changed adds nothing, and no change affects a count. Changes that were made before histories were kept have no entry.
- A proposal or a summary can be deleted only while it has no comments. A summary's history goes with it.
- Every screen has one header, with the site's name at the left, even one that's refused or asks for a sign-in.
- Escape or a click outside a dialog asks before it discards typing. Cancel doesn't ask.
- A comment or a proposal's description has at most 5,000 characters, a note 1,000, a summary 300 and a title 150.

### Redactions
- A *redaction* is a passage and a reason: identifies a pupil, private details or abuse. A clerk can make one from any comment on the desk, public or not, and sees the result before saving. It covers every match in that comment, its note, and its author's name as shown with it.
- Matching ignores capitals, and spaces at the passage's ends. Any run of spaces or line breaks counts as one space. A match can't begin or end inside a run of letters and digits, of any alphabet.
- Accents count, but never how they were typed. An accent belongs to the letter or symbol that it's on. Invisible characters are ignored, and Turkish dotted and dotless i count as one letter.
- The apostrophes U+0027, U+2018, U+2019 and U+02BC count as one character, which isn't a letter. The hyphen, U+2010 to U+2015 and U+2212 count as another. Saved redactions match in the same way, and all stay, even two that are now the same passage.
- A passage is refused, with the reason, if it's blank, has no match when it's saved, or is already withheld from that comment. That means the same passage, so one inside or around another is taken. A comment has at most 20 redactions.
- The desk shows the full words, and each redaction with its reason, who made it and when. Any clerk can lift one, and is asked first.
- Redactions last through rewordings, moves, new answers and changes to the comment, even while they match nothing. Withdrawing the comment deletes them.
- The public sees each match as a *mark*, such as "withheld: identifies a pupil", which says nothing of its length and looks unlike anything typed, in print too. Overlapping matches are one mark, with each of their reasons once, in the order above. Matches that only touch stay apart. Blank lines and long texts are dealt with after that.
- The top of the record says how many objections have a mark, if any do. A redaction on a comment with no objection standing leaves no public trace.
- A board member can open the full name, comment and note of a standing objection that has a mark, and nothing else that's private. A printed record always has the marks.
- If a redaction matches a resident's words, their page also shows how the public sees them, or would if they objected. It doesn't say which clerk made it.
- About ten minutes after a clerk last adds a redaction to a standing objection, its author gets one email, unless that record has no mark of theirs by then. It links to their page, and quotes nothing of theirs. A disabled author gets it too, so that disabling someone can't keep a redaction from them.

### Kept records
- A clerk can press "Keep for the minutes" on a proposal's record, before or after the deadline, and is asked first, and told that objections can later leave it. A proposal has at most 10, and an 11th is refused, saying why. Keeping one sends no email.
- Today's record lists them above the description, by date and time, oldest first.
- Each has its own address, which anyone can open. It's headed "As it stood on", with the date and time in the reader's time zone, in print too, and links to today's record. An address with no kept record says so.
- It has the title, the description, the four counts and the summaries as they were, each with its wordings, its counts and the objections that were under it. It has neither the deadline nor the proposal's history, and nothing that came later.
- It's the same for every reader, and its only button prints it. So it has no account menu, and a board member opens a marked objection from today's record.
- Answering partly fair or wrong again, to any summary, leaves a resident in their place on it, with the verdict that they had then, and for an earlier objection the words then objected to. Nothing of the later answer is added.
- Their note stays until they give an answer with a different note, or none. Any difference counts, even in spacing. It then goes for good, and the record says that they've since taken it down. If they had no note, adding one changes nothing there.
- Saying fair, taking the answer back, or changing or withdrawing the comment takes them off for good. Objecting again doesn't bring back an objection that has left. The counts stay, and its summary says how many objections have ended since, but not whose or how.
- Its marks are always those of today's redactions, so making or lifting one shows there too, and a lifted one doesn't stay.
