# Did We Hear You Right?

A school board often reads summaries of public comment in place of the comments themselves. This web app lets the people who commented say whether those summaries are fair.

Residents comment on a proposal, and the clerk groups their comments under short summaries. Each resident is then asked whether theirs is fair, partly fair or wrong. Either of the last two is an *objection*. The public record shows each summary with its confirmed supporters, followed by the full words of everyone who objects, and the clerk's desk shows which summaries need rewriting or splitting. Silence never counts as agreement.

The clerk can also *redact* a passage, such as a pupil's name. The public then sees a *mark* with the reason in its place, while a board member can still read the objection in full. And the clerk can *keep* the record for the minutes, which gives it an address where its summaries and counts stay as they were.

## Try it
You need Stet, and Node 22.15 or later. Start the server from this folder:

    ADMIN_EMAIL=you@example.com ADMIN_PASSWORD=a-long-password stet run --watch

1. Open http://127.0.0.1:8081, press **Sign in**, and sign in with that address and password. You're an admin, and can do a clerk's work.
2. Press **Post a proposal**. Call it "Start school later", describe it, choose a deadline in the future, and press **Post it**.
3. Open the proposal's address in a private window, and press **Write a comment** and then **Create an account**. Enter dana@example.com, the name Dana and the password another-long-password, and press **Join**. Emails are printed in the terminal, so copy the code from there, and press **Join** again.
4. As Dana, write "Practice would end after dark." and press **Send my comment**.
5. In the first window, open **Clerk's desk**, tick her comment, and press **Write a summary**. Write "Students need more sleep." and press **Save the summary**.
6. That summary appears in Dana's window. Choose **Wrong**, add the note "I meant sports." and press **Send my answer**.
7. Open **Public record** in either window. It counts one comment as disputed, and anyone can read this under the summary:

       1 resident says they were misheard
       Dana  Wrong
       Practice would end after dark.
       What the summary missed: I meant sports.

For a real hearing, invite the clerks and the board from **People**, in the account menu. NOTES.md has the rules in full, and AGENTS.md is a guide to the code.

## What's proved
`stet prove` checks these for every input. The proofs cover what the server saves and sends, and they trust Stet's store and sign-in. They say nothing of the page, of email, of timing, or of a call that panics. Here a clerk includes an admin.

**The counts are true.** Every comment is in exactly one count. It's confirmed only if its author called the summary that's now over it fair, and a rewording leaves everyone under it unanswered. The desk flags a summary exactly when someone disputes its current words.

**A resident's words and answer are their own.** Nobody else can change their comment or their rating, and they can rate only the summary that holds their comment. Their first comment is always taken before the deadline, and their answer to the current summary is taken at any time. Only a clerk can change a proposal or a summary, redact, or keep a record. These proofs say who can make a change, and not that they asked for it.

**No objection goes missing.** Only its author can end one. Until they do, the record quotes it once, with their verdict and note, however the clerk rewords or regroups. A clerk can still put all of its words under marks, but a board member who asks is then sent them in full.

**Changes leave a trace.** A summary keeps its earlier wordings until it's emptied and deleted. Each edit to a proposal that has comments is added to a history that nobody can rewrite.

**Today's record keeps its secrets.** Beyond its counts, it gives away nothing of who confirmed, of the words of anyone who doesn't object, or of what's under a mark. Every match of a redacted passage is under a mark with its reason, and nothing else is. What counts as a match is only tested, so it isn't proved that a name is hidden everywhere that a reader would see it.

**A kept record stays as it was.** Its summaries and counts never change, and nobody is added to it. An objector stays on it, with the verdict that they had, until they say fair, take their answer back, or change or withdraw their comment. Their note leaves it once they replace it.

Three more rules aren't proved, but are checked on every call that could break them. Only an admin can set someone else's name. A comment has at most 20 redactions. And a new summary's id has never been rated, which the proofs about new summaries rely on.

## What's only tested
`stet test --scripts` runs these tests. It needs Chromium, and Python 3.9 or later.

- Everything on the page is only tested, including what's printed. Long comments, stacked accents and right-to-left text are measured in Chromium alone.
- So are the emails, the accounts, the limits on length, and what happens through races, lost replies, crashes and restarts.
- Privacy outside today's record is tested by playing a scene twice, with one secret changed, and comparing what outsiders are sent. The same tests check that the record hides which accounts commented, and that no other call gives away a name, an answer or an email address.
- A plain model of a hearing is compared with the server after every step. It checks what the proofs leave out, such as the order of tied summaries, the desk's list of comments, the number of objections that have left a kept record, and that a clerk's actions succeed.
- Other tests cover that an edit saves what was typed, which changes to a summary are only spacing, which passages are refused, and that an admin can't rename an objector.
- A record of 500 longest objections, with five redactions each, is sent within a second. That test can take over a minute, so run it by itself, with `stet build && PORT=8090 PROGRAM=tmp/main slow/large_record.py`.

## Limits

### People
- A resident is anyone who confirms an email address. Nothing checks where they live, or that they have just one account: ann+1@ and ann+2@ count as two people. They can take another's name, or one that shows as blank.
- An admin can disable a resident, who then can't answer or take an answer back. An objection of theirs stays public, on kept records too.
- Someone who knows who commented may be able to work out an answer from a small count.
- An unsent comment stays in the browser's storage after its author signs out.
- A request to rate is dropped if mail is down for three days.

### Redactions
- Each comment is redacted separately. Withholding a name from one does nothing to another, or to a comment that's withdrawn and sent again.
- A new spelling needs a new redaction. "Tom Reyes" doesn't cover "Tom", "T. Reyes" or "Tom Réyes", and "Νίκος" doesn't cover "ΝΙΚΟΣ". Apart from apostrophes and hyphens, a look-alike needs its own too, such as "Ｒｅｙｅｓ" in wide letters.
- Only whole words match, so a name that's joined to other letters, as in Chinese, Korean or Arabic, is withheld with the whole run. A few emoji, such as ℹ️, count as letters.
- If an author edits a withheld passage, even to fix a typo, it's public the next time that they object. The desk still lists the redaction.
- Summaries and proposals can't be redacted, and nor can their earlier wordings. So a summary that names a pupil stays on a kept record for good, and over any objection to it.
- An objection is public at once, so people may read it before a clerk has redacted it.
- Objections are listed in the order that their authors joined, which can give away a withheld name. One that has a mark is also sent with an id that shows when its oldest redaction was made.

### Summaries
- A clerk can erase a summary's earlier wordings from today's record, by regrouping its comments and deleting it.
- Some invisible characters, such as a soft hyphen, count as a rewording, and clear its ratings.
- A printout has a summary's earlier wordings only if the reader has opened them.

### Kept records
- A kept record loses an objection once its author ends it, and a note once they replace it. Its marks follow today's redactions, so a clerk can withhold all of an objection's words after the meeting, or lift a mark, and it doesn't say when. So an earlier printout may differ in those.
- After a rewording or a move, the note field starts empty, so that an old note can't slip under new words. A resident who objects again without retyping the same note therefore takes it off the minutes for good. They're told so before they send it.
- A clerk can move supporters away, keep the record and move them back. That changes which summary leads it, and nothing says that they were moved.
- A kept record's time names no zone, and two that are kept in the same minute have the same label.
- Deleting a proposal that has no comments deletes its kept records, without mentioning them.

### Direction
- A paragraph runs in the direction of its first letter, so an Arabic one that begins with an English word runs left to right. So does one that begins with an invisible left-to-right mark.
- Two of Stet's own notices quote a text inside an English sentence, so it runs left to right there: that it changed while you were editing, and that your typing may not have been saved.

## Stet's parts
The page uses Stet's look, data_table, diff_view, dialog, menus, tabs, toasts and icons. It leaves out sortable, since a clerk moves many comments at once and in no order, and panes, since no two areas compete for room. It needs no combobox, since its lists of choices are short. It has no tooltips or shortcuts, since most people come rarely and on a phone. A board member's full view of an objection isn't a dialog, which would be printed in place of the page. A proposal's own screens are links and not tabs, so that an email can lead to one.

## Putting it online
For a hosting service, run `stet release --verify --target x86_64-linux-gnu` and then `stet deploy docker`, which adds a Dockerfile and out/backup. Ship everything in out/, and give it these settings. `stet help deploy` lists the other kinds of host.
- HOST=0.0.0.0 serves other machines, and PORT is 8080 by default. HOSTS lists the names that people call it by, separated by commas, such as notes.example.com or a router's nas.lan or nas.fritz.box. The server refuses any other, apart from an address or a local name such as localhost.
- STET_BEHIND_PROXY=https says that a proxy in front of it handles TLS. With no proxy, as on a local network, set it to `none`. Passwords and cookies then travel unencrypted.
- DATA is the folder that it saves in, which has to be on a disk that lasts. After the first start, set DATA_THERE=1, so that it won't start empty if that disk is missing. Back it up with `out/backup --from FOLDER --to NEW_FOLDER`, and never with cp.
- ADMIN_EMAIL and ADMIN_PASSWORD add an admin. Use an address that's yours, since its mail can reset the password. If no admin can sign in, a new address adds another.
- SMTP is the mail relay's HOST:PORT, and SMTP_LOGIN is user:password@HOST if it needs a login. MAIL_FROM is the sender's address, and SITE_URL is where a mail's links lead.

Back up before you upgrade. A new build opens the data as it is, and sends any emails that were waiting, but an older one may refuse data that a newer one has written. `stet doc STORE-MIGRATIONS.going` says when you can go back.

Each request to rate, and each notice of a redaction, waits ten minutes on purpose. So the log's warning that the oldest of `rating_requests` or `redaction_notices` has waited only means trouble if it says longer than that.
