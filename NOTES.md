# Notes

## Open questions
- **Is "partly fair" confirmed or disputed?** The brief has three ratings and no count for the middle one. It counts as disputed, and its author is quoted in full, so that agreement is never overstated.
- **Who is a "confirmed supporter"?** Someone who says that the summary is fair to their comment. It isn't a vote on the proposal.
- **Are all comments public?** The brief publishes only the words of the misheard, so the rest are seen by their authors and the clerks alone. A district whose law makes every comment public needs that changed.
- **Who is a resident?** Anyone who confirms an email address. Nothing checks where they live, or that they have just one account.
- **Does rating ever close?** No. Comments have a deadline, but a resident can always answer the latest wording, so a clerk never has the last word.

## Rules that always hold
Who may do what:
- A **visitor** or a **board member** reads the proposals and their public records, and changes nothing.
- A **resident** also sends comments, and rates the summaries over them.
- A **clerk** posts proposals, reads every comment, writes summaries and puts comments under them.
- An **admin** can do a clerk's work, and alone manages accounts.

What must be true:
1. Only I can write, change or withdraw my comment, and only before the deadline.
2. Only a resident can send a comment, and each has at most one on a proposal.
3. Only a clerk can change a proposal or a summary, or put a comment under a summary.
4. Only I can give, change or take back my rating.
5. I can rate only the summary that holds my own comment, as it's worded now.
6. Rewording a summary clears its ratings, and its earlier wording stays with it.
7. Every comment is in exactly one count: confirmed, disputed, unanswered or not yet summarized.
8. Silence never counts as agreement. I'm counted as confirmed only if I called these very words fair.
9. If I say that I was misheard, everyone sees my full words under that summary.
10. Otherwise, nobody but me and the clerks can read my comment.
11. Once my comment is summarized, a clerk can move it only to another summary, so I can always object.
