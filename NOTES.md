# Notes

## Rules that always hold
Who may do what:
- A **visitor** or a **board member** reads the proposals and their public records, and changes nothing, apart from a comment that they sent as a resident.
- A **resident** also sends comments, and rates the summaries over them.
- A **clerk** reads every comment. Only a clerk can post or change a proposal, write or change a summary, put a comment under one, make or lift a redaction, or keep a record for the minutes.
- An **admin** counts as a clerk, and alone manages accounts.

Comments and counts:

1. Only a resident can send a comment, and each has at most one on a proposal.
2. Only I can write, change or withdraw my comment, and only before the deadline.
3. Only I can give, change or take back my rating. I can rate only the summary that holds my own comment, as it's worded now.
4. Rewording a summary clears its ratings, and its earlier wording stays with it.
5. Every comment is in exactly one count: confirmed, disputed, unanswered or not yet summarized.
6. Silence never counts as agreement. I'm counted as confirmed or disputed only for the words that are over my comment now.
7. A comment is never under a missing summary. Once mine is summarized, a clerk can move it only to another summary, so I can object for as long as I can sign in.
8. Each change to a proposal's title, description or deadline, made while it has a comment, adds to its public history: when, and what each changed part was before. Nobody can edit or remove an entry, short of deleting the proposal.

Objections:

9. An answer of partly fair or wrong is an *objection*. It *stands* until I end it, by saying fair, taking my answer back, or changing or withdrawing my comment. Objecting again doesn't end it, and nor does anything that a clerk or an admin does.
10. While it stands, today's record shows everyone my name, my words and my latest verdict and note, once, under the summary that holds my comment now.
11. Unless I have an objection standing, nobody but me and the clerks can read my comment, or see my name or my answer. A note that I've replaced is on no record.
12. Nothing that another resident types can cover my words.

Redactions:

13. What's withheld from my comment, note or name reaches nobody but me, the clerks and, while my objection stands, the board.
14. A redaction never hides that I objected. Each of my words is on the record, or under a mark with a reason.
15. Making or lifting a redaction, or keeping a record, changes nobody's comment, answer or count.

Kept records:

16. A kept record's summaries, their order and its counts are always those of the moment when it was kept. Nobody can delete one, short of deleting its proposal.
17. An objection that stood then stays on it until it ends, and then leaves for good. Until then it keeps its place, its verdict and the words objected to, and gains nothing from a later answer.
18. Its note stays until I give an answer with a different note, or none. That note then goes for good, and the record says that I've since taken it down.

## Other rules

### Comments and ratings
- A comment or a proposal's description has at most 5,000 characters, a note 1,000, a summary 300 and a title 150.
- A confirmed supporter is someone who says that the summary is fair to their comment. It isn't a vote on the proposal. "Partly fair" counts as disputed, just as "wrong" does.
- Rating doesn't close. A resident can answer the latest wording, or take an answer back, after the deadline too.
- Changing a comment returns it to "not yet summarized", and removes its rating. Withdrawing it removes it from every count.
- A moved comment is unanswered. If it's moved back to the same wording before its author answers again, their rating counts again.
- An objection to a wording that's no longer over the comment is an *earlier objection*, even if the new one reads the same. The record shows it after the disputes, with the words objected to, even if their summary has been deleted, and never folds it away. The desk shows it too, but doesn't go by it for advice. Its author's page says above the question that it's public, and lets them take it back.
- Before a resident objects, they're told what will be public, for how long, and that the clerk may withhold passages from the public, though not from the board. They're also told that it may be kept for the minutes, and what takes it off.
- Someone who is given another role keeps their comments, and can still change, withdraw and answer for them. So a new clerk can confirm their own summary.

### Summaries and proposals
- A summary needs splitting if someone calls it fair and someone calls it wrong. With any other dispute, it needs rewriting.
- The record lists summaries by confirmed supporters, most first. Ties stay in the order that they were written.
- An earlier wording says how many had confirmed and disputed it.
- Changing only a summary's spacing isn't a rewording, and is ignored. That covers no-break and zero-width spaces, but not parting or joining words. Changing it back to an earlier text is one.
- A proposal or a summary can be deleted only while it has no comments.
- A clerk can move a deadline to any future time, which may reopen comments. If they edit a proposal's words, it says when, except on a record that has the history's notice.
- A proposal's history is at the end of its record, oldest first, and a notice at the top leads to it. Saving with nothing changed adds nothing, and no change affects a count.

### Redactions
- A *redaction* is a passage and a reason: identifies a pupil, private details or abuse. A clerk can make one from any comment on the desk, public or not, and sees the result before saving. It covers every match in that comment, its note, and its author's name as shown with it.
- Matching ignores capitals, and spaces at the passage's ends. Any run of spaces or line breaks counts as one space. A match can't begin or end inside a run of letters and digits, of any alphabet.
- Accents count, but never how they were typed. An accent belongs to the letter or symbol that it's on. Invisible characters are ignored, and Turkish dotted and dotless i count as one letter.
- The apostrophes U+0027, U+2018, U+2019 and U+02BC count as one character, which isn't a letter. The hyphen, U+2010 to U+2015 and U+2212 count as another.
- A passage is refused, with the reason, if it's blank, has no match when it's saved, or is already withheld from that comment. That means the same passage, so one inside or around another is taken. A comment has at most 20 redactions.
- The desk shows the full words, and each redaction with its reason, who made it and when. Any clerk can lift one, and is asked first.
- Redactions last through rewordings, moves, new answers and changes to the comment, even while they match nothing. Withdrawing the comment deletes them.
- The public sees each match as a *mark*, such as "withheld: identifies a pupil", which says nothing of its length and looks unlike anything typed, in print too. Overlapping matches are one mark, with each of their reasons once, in the order above. Matches that only touch stay apart.
- The top of the record says how many objections have a mark, if any do. A redaction on a comment with no objection standing leaves no public trace.
- From today's record, a board member can open the full name, comment and note of an objection that has a mark, and nothing else that's private. A printed record always has the marks.
- If a redaction matches a resident's words, their page also shows how the public sees them, or would if they objected. It doesn't say which clerk made it.

### Kept records
- A clerk can press "Keep for the minutes" on a proposal's record, before or after the deadline, and is asked first, and told that objections can later leave it. A proposal has at most 10, and an 11th is refused, saying why.
- Today's record lists them above the description, by date and time, oldest first.
- Each has its own address, which anyone can open. It's headed "As it stood on", with the date and time in the reader's time zone, in print too, and links to today's record. An address with no kept record says so.
- It has the proposal's title and description, and each summary's earlier wordings, as they were. It has neither the deadline nor the proposal's history.
- It's the same for every reader, so it has no account menu, and its only button prints it.
- Each summary says how many of its objections have ended since, but not whose or how.
- For rule 18, any difference in a note counts, even in spacing. Someone who had no note has none to take down.

### Email
Residents get just these two about their comments. Each links to their own page.
- A resident is asked to rate about ten minutes after their summary was last written, reworded or swapped, unless they've answered or been disabled by then.
- About ten minutes after a clerk last adds a redaction to a standing objection, its author gets one notice, unless today's record has no mark of theirs by then. It quotes nothing of theirs. A disabled author gets it too, so that disabling someone can't keep a redaction from them.

### On the page
- The record and the desk show each run of blank lines in a comment or a note as one, once its marks are in. A line with only spaces, of any kind, is blank. If over 60 lines are left, they're shown as one paragraph, with every word. Its author's own copy is as they typed it.
- A name, comment, note, summary or description is cut off just outside its own lines. So ordinary accents are whole, but a tall stack of them, or a letter that's wider than the page, is only partly drawn.
- Wherever one of those is shown or typed, each paragraph runs in the direction of its first letter. Marks, what's under them, and a label such as "What the summary missed" don't count.
- Every screen has one header, with the site's name at the left, even one that's refused or asks for a sign-in.
- Escape or a click outside a dialog asks before it discards typing. Cancel doesn't ask.
