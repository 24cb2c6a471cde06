# Notes

## Open questions
None.

## Rules that always hold
Who may do what:
- A **visitor** or a **board member** reads the proposals and their public records, and changes nothing, apart from a comment that they sent as a resident.
- A **resident** is anyone who confirms an email address. They also send comments, and rate the summaries over them.
- A **clerk** posts proposals, reads every comment, writes summaries and puts comments under them.
- An **admin** counts as a clerk, and alone manages accounts. They can disable a resident, who then can't answer or take an answer back.

What must be true:
1. Only I can write, change or withdraw my comment, and only before the deadline.
2. Only a resident can send a comment, and each has at most one on a proposal.
3. Only a clerk can change a proposal or a summary, or put a comment under a summary.
4. Only I can give, change or take back my rating.
5. I can rate only the summary that holds my own comment, as it's worded now.
6. Rewording a summary clears its ratings, and its earlier wording stays with it.
7. Every comment is in exactly one count: confirmed, disputed, unanswered or not yet summarized.
8. Silence never counts as agreement. I'm counted as confirmed or disputed only for the words that are over my comment now.
9. If I object, by saying partly fair or wrong, everyone sees my name, full words, verdict and note under the summary that holds my comment now. That lasts until I answer again, take it back, or change or withdraw my comment. Nothing that a clerk or an admin does takes it off the record.
10. Unless I have an objection standing, nobody but me and the clerks can read my comment, or see my name or my answer.
11. Once my comment is summarized, a clerk can move it only to another summary, so I can object for as long as I can sign in.
12. A comment is never under a missing summary.
13. Each change to a proposal's title, description or deadline, made while it has a comment, adds to its public history: when, and what each changed part was before. Nobody can edit or remove an entry, short of deleting a proposal that has no comments.

## Other rules
- "Partly fair" counts as disputed, just as "wrong" does.
- A confirmed supporter is someone who says that the summary is fair to their comment. It isn't a vote on the proposal.
- Rating doesn't close. A resident can answer the latest wording, or take an answer back, after the deadline too.
- Nothing can be redacted from the record.
- A summary needs splitting if someone calls it fair and someone calls it wrong. With any other dispute, it needs rewriting.
- The record lists summaries by confirmed supporters, most first. Ties stay in the order that they were written.
- Before a resident objects, they're told what will be public, and for how long. While an earlier objection stands, their page says that it's public, and lets them take it back.
- The record and the desk show each run of blank lines in a comment or a note as one. A line with only spaces, of any kind, is blank. If over 60 lines are left, they're shown as one paragraph. No word is dropped, and what's saved and what its author sees stay as typed.
- Changing a comment returns it to "not yet summarized", and removes its rating. Withdrawing it removes it from every count.
- A moved comment is unanswered. If it's moved back to the same wording before its author answers again, their rating counts again, so an earlier objection is a dispute again.
- An objection to a wording that's no longer over the comment is an *earlier objection*, even if the new one reads the same. It's counted as unanswered. The record shows it after the disputes, with the words objected to, even if their summary has been deleted, and never folds it away. The desk shows it too, but doesn't go by it for advice.
- Only a resident's latest answer is ever shown, and once.
- A cleared rating is never counted, and a cleared "fair" stays private. An earlier wording still says how many had confirmed and disputed it.
- Changing only a summary's spacing isn't a rewording, and is ignored. That covers no-break and zero-width spaces, but not parting or joining words. Changing it back to an earlier text is one.
- A resident is emailed about ten minutes after their summary was last written, reworded or swapped, unless they've answered by then.
- Someone who is given another role keeps their comments, and can still change, withdraw and answer for them. So a new clerk can confirm their own summary.
- A clerk can move a deadline to any future time, which may reopen comments. If they edit a proposal's words, it says when.
- A proposal's history is at the end of its record, oldest first, and a notice at the top leads to it. Saving with nothing changed adds nothing, and no change affects a count. Changes that were made before histories were kept have no entry.
- A proposal or a summary can be deleted only while it has no comments. A summary's history goes with it.
- Escape or a click outside a dialog asks before it discards typing. Cancel doesn't ask.
- A comment or a proposal's description has at most 5,000 characters, a note 1,000, a summary 300 and a title 150.
