# Lessons Owed

A log for a blow-dry salon, where the hours that apprentices spend assisting earn them lessons. Apprentices log their help, stylists log their lessons, and each confirms or questions the other's entries. A pair sees what's owed and since when, everyone sees what's overdue, and the owner gets every pair with the longest wait first. NOTES.md has the rules, and the questions that the brief left open.

## Starting it

    OWNER_EMAIL=you@example.com OWNER_PASSWORD=choose-a-password stet run

Open http://127.0.0.1:8080, sign in, set the terms, and invite the others under People. With no mail settings, `stet run` prints each invitation's link, and a built server does so if you set SMTP=log. The server also starts without those two settings, but nobody can sign in until there's an owner. Owners can demote or disable each other.

`.ci/run` proves the claims and runs the tests, which need Node 22.15 or later. Run `stet accept` after changing a saved type.

## What's proved

For every mutation (src/state.stet and src/entry_rules.stet):
- Only its author logs, edits or deletes an entry. Apprentices log help and stylists log lessons, never with themselves.
- Only the other person confirms or questions an entry, and they can't take a confirmation back.
- A new or edited entry is unconfirmed.
- Nothing is logged for a day after the salon's date. Working out that date is only tested.
- Only an owner sets terms, and past terms are never changed.
- Only the apprentice changes what they'd like to learn.

For any list of entries (src/ledger.stet and src/standing.stet):
- An unconfirmed entry makes no difference to the count.
- Every confirmed minute of help is in an earned lesson or left over, exactly once, and what's left over isn't enough for a lesson at the last help's rate.
- Each confirmed lesson settles one earned lesson, and those still owed are the newest.
- A lesson is overdue exactly when it has been owed for more days than are allowed.

Also, the one function that hands out an entry gives it only to its pair or an owner, the one behind the shared board gives only overdue lessons, and the sort behind the owner's list puts the longest wait first and drops no pair. The compiler checks that no query can open a saved entry in any other way.

## What's only tested

- That what's allowed works, and that each refusal says why.
- That the right entries, rate and date go into each pair's count, so that minutes stay with one stylist and a new rate leaves what's earned alone. The days on which lessons are earned are compared with a plain model.
- That a decision from an out-of-date screen is refused, and that races, lost replies, crashes and restarts lose or repeat nothing.
- That no reply gives away another pair's entries or anyone's email address.
- Accounts, and everything on the page, including its figures and lists.

## Reading the code

src/ is the server. Begin with entry.stet, entry_rules.stet and ledger.stet, and then access.stet, which says who may see and do what. site/src/ is the page, with a file for each screen.

The page uses Stet's look, data table, pagination, dialogs, menus, tabs, toasts, avatars and icons. It leaves out the combobox, since a salon's few names are quicker to tap than to type. Entries and people are lists and not data tables, since each row is a line of text with its buttons.

## Putting it online
For a hosting service, run `stet release --verify --target x86_64-linux-gnu` and then `stet deploy docker`, which adds a Dockerfile and out/backup. Ship everything in out/, and give it these settings. `stet doc DEPLOY BACKUPS` has the rest.
- HOST=0.0.0.0 serves other machines, and PORT is 8080 by default. HOSTS lists the names that people call it by, separated by commas, such as lessons.example.com. The server refuses any other, apart from an address or a local name such as localhost.
- STET_BEHIND_PROXY=https says that a proxy in front of it handles TLS. With no proxy, as on a local network, set it to `none`. Passwords and cookies then travel unencrypted.
- DATA is the folder that it saves in, which has to be on a disk that lasts. After the first start, set DATA_THERE=1, so that it won't start empty if that disk is missing. Back it up with `out/backup --from FOLDER --to NEW_FOLDER`, and never with cp.
- OWNER_EMAIL and OWNER_PASSWORD add an owner. Use an address that's yours, since its mail can reset the password. If no owner can sign in, a new address adds another.
- SMTP is the mail relay's HOST:PORT, and SMTP_LOGIN is user:password@HOST if it needs a login. MAIL_FROM is the sender's address, and SITE_URL is where a mail's links lead.
