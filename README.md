# Did We Hear You Right?

A school board's summaries of public comment, rated by the people whose comments they cover.

Residents comment on a proposal, and the clerk groups their comments under short summaries. Each resident is then asked, by email and on the site, whether theirs is fair, partly fair or wrong. The clerk's desk shows which summaries need rewriting or splitting. The board and the public read, or print, each summary with its confirmed supporters, followed by the full words of everyone who says that they were misheard.

## Starting it

    ADMIN_EMAIL=you@example.com ADMIN_PASSWORD=a-long-password stet run --watch

Open http://127.0.0.1:8081, sign in, and post a proposal. Then create an account in a private window, and comment as a resident. Emails are printed in the terminal. Clerks and board members are invited from People, in the account menu, where any admin can also demote or disable another. This and `stet test` need Node 22.15 or later.

NOTES.md has the rules and the open questions. In the code, start with src/state.stet for the data, src/rules.stet for how it may change, src/counting.stet for the four counts, and src/access.stet for who sees what. The page is in site/.

## What's proved
For every change that the server can make:
- Only its author can write, change or withdraw a comment, and only before the deadline. Only a resident can send one.
- Only its author can give, change or remove a rating, and it's always of the summary that holds their comment, as that's then worded.
- A changed comment loses its summary and its rating.
- Only a clerk or an admin can change a proposal or a summary, or put a comment under one. They can't return someone else's comment to "not yet summarized", or delete a proposal that has comments.
- A reworded summary keeps its earlier wordings.

For the functions that count and decide:
- A proposal's four counts add up to its number of comments.
- A comment is confirmed exactly when its author called the current wording fair, and disputed exactly when they called it partly fair or wrong. With no rating it's neither.
- Rewording a summary turns everyone who had confirmed or disputed it to unanswered, and affects nobody under another.
- Given a comment, the record quotes it if it's disputed, and never otherwise. Finding the comments under each summary is only tested.
- Just one function can open a saved comment, and it opens an undisputed one only for its author, a clerk or an admin. That each query passes it the real reader is only tested.
- Given a summary's ratings, it's flagged for the clerk exactly when someone objects, and "confirmed by all" exactly when it has comments and all are rated fair.

That a comment is never under a missing summary is checked on every save.

## What's only tested
Everything on the page, including each figure and list. Also that allowed actions succeed, the choice between splitting and rewriting, the counts kept with an earlier wording, refusing an out-of-date screen, email, accounts, and what happens through races, lost replies, crashes and restarts.

## Stet's parts
The page uses the look, data_table, diff_view, dialog, menus, tabs, toasts and icons. It leaves out:
- sortable, since it drags one row at a time, and a clerk moves many comments at once, in no order.
- panes, since no screen has two areas that compete for room.
- combobox, since a proposal has few enough summaries for a menu.
- tooltips and shortcuts, since most people come rarely and on a phone, so explanations are written out.
- tabs for a proposal's own screens, which are links so that an email can lead to one.

## Putting it online
For a hosting service, run `stet release --verify --target x86_64-linux-gnu` and then `stet deploy docker`, which adds a Dockerfile and out/backup. Ship everything in out/, and give it these settings. `stet doc DEPLOY BACKUPS` has the rest.
- HOST=0.0.0.0 serves other machines, and PORT is 8080 by default. HOSTS lists the names that people call it by, separated by commas, such as notes.example.com or a router's nas.lan or nas.fritz.box. The server refuses any other, apart from an address or a local name such as localhost.
- STET_BEHIND_PROXY=https says that a proxy in front of it handles TLS. With no proxy, as on a local network, set it to `none`. Passwords and cookies then travel unencrypted.
- DATA is the folder that it saves in, which has to be on a disk that lasts. After the first start, set DATA_THERE=1, so that it won't start empty if that disk is missing. Back it up with `out/backup --from FOLDER --to NEW_FOLDER`, and never with cp.
- ADMIN_EMAIL and ADMIN_PASSWORD add an admin. Use an address that's yours, since its mail can reset the password. If no admin can sign in, a new address adds another.
- SMTP is the mail relay's HOST:PORT, and SMTP_LOGIN is user:password@HOST if it needs a login. MAIL_FROM is the sender's address, and SITE_URL is where a mail's links lead.
