# Did We Hear You Right?

A school board's summaries of public comment, rated by the people whose comments they cover.

Residents comment on a proposal, and the clerk groups their comments under short summaries. Each resident is then asked, by email and on the site, whether theirs is fair, partly fair or wrong. The clerk's desk shows which summaries need rewriting or splitting. The board and the public read, or print, each summary with its confirmed supporters, followed by the full words of everyone who says that they were misheard. An objection stays there until its author ends it, however the clerk rewords or regroups.

The clerk can withhold a passage that identifies a pupil, gives private details or is abusive. The public then sees a mark with that reason in its place, the author is told, and a board member can still read the objection in full.

The clerk can also keep the record for the minutes, which gives it an address where its summaries and counts stay as they were. A resident stays on it, with the verdict that they had then, for as long as they go on objecting. They leave it for good by saying fair, taking their answer back, or changing or withdrawing their comment, and their note leaves it once they replace it.

## Starting it

    ADMIN_EMAIL=you@example.com ADMIN_PASSWORD=a-long-password stet run --watch

Open http://127.0.0.1:8081, sign in, and post a proposal. Then create an account in a private window, and comment as a resident. Emails are printed in the terminal. Clerks and board members are invited from People, in the account menu, where any admin can also demote or disable another. This and `stet test` need Node 22.15 or later, a few tests need Chromium, and `stet test --scripts` needs Python 3.9 or later.

NOTES.md has the rules. In the code, start with src/state.stet for the data, src/rules.stet for how it may change, src/counting.stet for the four counts, share/marks.stet for what a redaction hides, src/minutes.stet for kept records, and src/access.stet for who sees what. src/facts.stet says what the rows mean, for the proofs. The page is in site/.

## Limits

People:
- A resident is anyone who confirms an email address. Nothing checks where they live, or that they have just one account: ann+1@ and ann+2@ count as two people. They can take another's name, or one that shows as blank.
- An admin can disable a resident, who then can't answer or take an answer back. An objection of theirs stays public, on kept records too.
- An unsent comment stays in the browser's storage after its author signs out.
- A request to rate is dropped if mail is down for three days.

Redactions:
- Each comment is redacted separately. Withholding a name from one does nothing to another, or to a comment that's withdrawn and sent again.
- A new spelling needs a new redaction. "Tom Reyes" doesn't cover "Tom", "T. Reyes" or "Tom Réyes", and "Νίκος" doesn't cover "ΝΙΚΟΣ". Apart from apostrophes and hyphens, a look-alike needs its own too, such as "Ｒｅｙｅｓ" in wide letters.
- Only whole words match, so a name that's joined to other letters, as in Chinese, Korean or Arabic, is withheld with the whole run. A few emoji, such as ℹ️, count as letters.
- If an author edits a withheld passage, even to fix a typo, it's public the next time that they object. The desk still lists the redaction.
- Summaries and proposals can't be redacted, and nor can their earlier wordings. So a summary that names a pupil stays on a kept record for good, and over any objection to it.
- An objection is public at once, so people may read it before a clerk has redacted it.
- Objections are listed in the order that their authors joined, which can give away a withheld name.

Summaries:
- A clerk can erase a summary's earlier wordings from today's record, by regrouping its comments and deleting it.
- Some invisible characters, such as a soft hyphen, count as a rewording, and clear its ratings.
- A printout has a summary's earlier wordings only if the reader has opened them.

Kept records:
- One loses an objection once its author ends it, and a note once they replace it. Its marks follow today's redactions, so a clerk can withhold all of an objection's words after the meeting, or lift a mark, and it doesn't say when. So an earlier printout may differ in those.
- After a rewording or a move, the note field starts empty, so that an old note can't slip under new words. A resident who objects again without retyping the same note therefore takes it off the minutes for good. They're told so before they send it.
- A clerk can move supporters away, keep the record and move them back. That changes which summary leads it, and nothing says that they were moved.
- Its time names no zone, and two that are kept in the same minute have the same label.
- Deleting a proposal that has no comments deletes its kept records, without mentioning them.

Direction:
- A paragraph runs in the direction of its first letter, so an Arabic one that begins with an English word runs left to right. So does one that begins with an invisible left-to-right mark.
- Two of Stet's own notices quote a text inside an English sentence, so it runs left to right there: that it changed while you were editing, and that your typing may not have been saved.

## What's proved
The proofs cover what the server saves and sends. They trust Stet's store and sign-in, and say nothing of the page, of email, of timing, or of a call that panics. Here "a clerk" includes an admin. An objection is an answer of partly fair or wrong, and it *stands* until its author ends it.

For every change that the server can make:
- Only its author can write, change or withdraw a comment, and only before the deadline. Only a resident can send one.
- Only its author can give, change or remove a rating, and it's always of the summary that holds their comment, as that's then worded.
- Nobody but its author can alter or remove a standing objection or its comment. A clerk can still withhold all of its words. That the name on it stays the same is only tested.
- A changed comment loses its summary and its rating.
- Only a clerk can change a proposal or a summary, or put a comment under one. They can't return someone else's comment to "not yet summarized", or delete a proposal that has comments.
- A change to a proposal that has a comment adds one entry to its history, with the time and what each changed part was. Nothing else adds, edits or removes an entry, short of deleting the proposal.
- Only a clerk can make or lift a redaction, and doing so changes no name, comment, summary or rating, and moves no comment. A redaction stays until it's lifted or its comment is withdrawn.
- Only a clerk can keep a record, and doing so changes none of those either. It has the true time. Its title, description, summaries and counts never change, and it's deleted only with its proposal.
- No objection is added to a kept record later. One leaves exactly when its author's rating becomes fair or goes, so it stays while they go on objecting. Nobody else can take it off, though a later redaction can hide its words.
- While it stays, it keeps its place, its verdict and the words objected to. Its note stays until its author gives a different one or none, and is then saved as taken down, for good. No later note is added.
- A reworded summary keeps its earlier wordings, until it's emptied and deleted.
- Everyone under a new or reworded summary is unanswered, whatever they were before.
- A comment is never under a missing summary, no summary holds a missing comment, a rated comment is always under a summary, and no rating is of a wording that's yet to be written. The server won't start on data that breaks these, and the proofs below rest on that.

Those rules say who can make a change, and not that they asked for it. So they wouldn't stop new code from saving or removing its caller's own rating unasked.

For the public record (src/record_claims.stet and src/record_privacy.stet):
- A comment is confirmed exactly when its author's latest rating calls the current wording fair, and disputed exactly when that calls it partly fair or wrong. With no rating it's neither.
- The proposal's four counts are those of its comments, and add up to their number.
- Each summary is listed once, the most confirmed first, with its saved wording and history. Its counts are those of the comments under it.
- The summaries' confirmed, disputed and unanswered counts add up to the proposal's.
- Every disputed comment is quoted once, under its own summary, with its own author's name, verdict and note, marked by its own redactions. So is every earlier objection, with the words objected to, under the summary that holds its comment now. No other comment is quoted, and nobody with an objection standing is left off.
- Beyond its counts, today's record gives away nothing of who confirmed, a "fair" that no longer counts, or what's under a mark. Nor does it give away the name, words or redactions of anyone with no objection standing. That it hides which accounts commented is only tested.
- An objection that has a mark is sent with the id of its oldest redaction, for the board to open it by. That id shows when the redaction was made.

For a kept record (src/minutes_claims.stet):
- A clerk can keep one exactly when the proposal has fewer than 10.
- It saves the proposal's title, description and four counts, and each summary once, with its wordings and counts, in the record's order. It saves where every standing objection is.
- Anyone who asks is sent those words, counts and summaries as they were saved. Each objection that's still on it is quoted once, in the place that it had, and no other is. It has the verdict, the note and any words objected to that are saved for it, and says whether its note was taken down.
- Every quote is of a resident who objects today, with today's marks. Its note is their latest one, or none.
- The list of a proposal's kept records has each one, with its time. That anyone can get the list, its order, and the number of objections that have ended are only tested.

For a name, a comment or a note that has redactions (share/marks_claims.stet):
- Every match of a withheld passage is under a mark that gives its reason. A mark covers nothing but matches, and gives no other reason. Everything else is there in order, as it was typed.
- What counts as a match is only tested: where words begin and end, and how capitals, accents, apostrophes, hyphens and spaces are compared. So it isn't proved that a withheld name is hidden everywhere that a reader would see it.

For what people ask for:
- A resident's first comment is always taken before the deadline, and saved as written.
- They're always sent their own words, any marks in them, and the summary that's over them. They're sent their verdict while it counts, or would count if the comment were moved back. They're told of an earlier objection for exactly as long as it stands.
- Changing a comment never saves a rating, and moves nobody else to another count.
- An answer is taken exactly when it's of the words that are now over the caller's comment. It's saved as given, apart from a blank note or one sent with "fair", and moves nobody else to another count. Anyone who can sign in can always take theirs back, which ends any objection.
- Writing a summary, or moving comments under one, moves just the picked comments.
- A rewording affects nobody under another summary, and nobody at all if the saved text stays the same. The code that replaces a wording keeps the old one's counts as they stood. That every rewording uses it is only tested.
- Anyone who asks is sent a proposal's whole history, in order. Editing a proposal moves no comment to another count.
- A new redaction is added after the comment's others, with the reason given, the clerk who made it and the time. Any clerk can lift any redaction, and the others stay. Neither affects another comment's, or moves anyone to another count. That a fitting passage is taken, and saved as typed apart from its spacing, is only tested.
- A board member who asks for an objection in full gets its name, comment and note exactly while it stands and has a mark. Anyone else is refused.
- Deleting a proposal deletes its summaries, and no others.
- The desk opens for a clerk, and nobody else. It has every summary, with its saved words and true counts. A summary is flagged exactly when someone disputes its current words. It's "confirmed by all" exactly when it has comments and all are confirmed.

That changing a comment, rewording a summary or editing a proposal saves what was typed is only tested.

For who can read a comment (src/access.stet):
- Just five functions can open a saved comment or redaction. They give a comment's full words only to its author, a clerk, or a board member while its objection stands and has a mark.
- Anyone else can get only the marked words from them, and only while an objection stands. Only a clerk can get the list of what's withheld.
- That the rest of the server tells them truly who is asking is only tested. Names, answers and notes have no such guard, so outside today's record, their privacy is only tested too.

## What's checked as it runs
That only an admin can set someone else's name is checked on every save. That a comment has at most 20 redactions is checked on every call that adds one. That a new summary's id has never been rated is checked on every call that adds one, which the proofs about new summaries rely on.

## What's only tested
- Everything on the page, including each figure and list, that a kept record looks the same to every reader, the button that takes an answer back, keeping what's typed, how a mark looks, and that a printed record has only the marks.
- That a comment or a note is shown in at most 60 lines, before wrapping, with every word kept. src/long_comments.tests measures that in Chromium.
- That no name, comment, note or summary is drawn over other words or a button, that ordinary accents are whole, and that each paragraph runs in its own direction. test/typed_text.py looks at each screen, in Chromium only, and with the fonts of the machine that runs it.
- That an admin can't rename or remove an objector by way of an invitation.
- Which changes to a summary are only spacing.
- Which passages are refused, and what matches one. share/marks.tests compares the marks with a slow model, and share/matching.tests tries each character that Unicode can spell two ways.
- That a record of long, redacted objections, or a kept one, hasn't become about three times as slow. test/record_speed.py checks that in a few seconds on Linux, with 40 residents, by the server's processor time.
- That the record of 500 longest objections, with five redactions each, is sent within a second, and a kept one too. slow/large_record.py times the built server. It can take over a minute, so `stet test --scripts` leaves it out. Run it by `stet build && PORT=8090 PROGRAM=tmp/main slow/large_record.py`.
- The order of tied summaries, the desk's list of comments with their earlier objections and redactions, the choice between splitting and rewriting, and that a clerk's actions and changes to a comment succeed. src/model.tests compares these, the whole record and each kept one with a plain model after every step of a hearing.
- That no other query, and no refusal, gives away a comment with no objection standing, who commented or confirmed, a cleared "fair", an objection that has ended, a note that's been replaced, what's under a mark, or an email address. src/access.tests plays each in two worlds, and compares what outsiders are sent. Someone who knows who commented may still work out an answer from a small count.
- Refusing an out-of-date screen, the limits on length, email (including that keeping a record sends none), accounts, and what happens through races, lost replies, crashes and restarts.

## Stet's parts
The page uses the look, data_table, diff_view, dialog, menus, tabs, toasts and icons. It leaves out:
- sortable, since it drags one row at a time, and a clerk moves many comments at once, in no order.
- panes, since no screen has two areas that compete for room.
- combobox, since a proposal has few enough summaries for a menu, and a redaction has three reasons.
- dialog for a board member's full view of an objection, since an open one is printed in place of the page.
- tooltips and shortcuts, since most people come rarely and on a phone, so explanations are written out.
- tabs for a proposal's own screens, which are links so that an email can lead to one.

## Putting it online
For a hosting service, run `stet release --verify --target x86_64-linux-gnu` and then `stet deploy docker`, which adds a Dockerfile and out/backup. Ship everything in out/, and give it these settings. `stet doc DEPLOY BACKUPS` has the rest.
- HOST=0.0.0.0 serves other machines, and PORT is 8080 by default. HOSTS lists the names that people call it by, separated by commas, such as notes.example.com or a router's nas.lan or nas.fritz.box. The server refuses any other, apart from an address or a local name such as localhost.
- STET_BEHIND_PROXY=https says that a proxy in front of it handles TLS. With no proxy, as on a local network, set it to `none`. Passwords and cookies then travel unencrypted.
- DATA is the folder that it saves in, which has to be on a disk that lasts. After the first start, set DATA_THERE=1, so that it won't start empty if that disk is missing. Back it up with `out/backup --from FOLDER --to NEW_FOLDER`, and never with cp.
- ADMIN_EMAIL and ADMIN_PASSWORD add an admin. Use an address that's yours, since its mail can reset the password. If no admin can sign in, a new address adds another.
- SMTP is the mail relay's HOST:PORT, and SMTP_LOGIN is user:password@HOST if it needs a login. MAIL_FROM is the sender's address, and SITE_URL is where a mail's links lead.

Data from before earlier objections were shown opens as it is, and each objection in it that a rewording or a move had hidden is public again. Nobody is emailed about that. An objection that an older build took off a kept record stays off. An older build won't start on data that has a proposal's history, a redaction, a kept record or a new objection from someone who is on one, so back up before you upgrade.

Each request to rate, and each notice of a redaction, waits ten minutes on purpose. So the log's warning that the oldest of `rating_requests` or `redaction_notices` has waited only means trouble if it says longer than that.
