# Lessons Owed

A log for a blow-dry salon, where the hours that apprentices spend assisting earn them lessons. Apprentices log their help, stylists log their lessons, and each confirms or questions the other's entries. A pair sees what's owed and since when, everyone sees what's overdue, and the owner gets every pair with the longest wait first. NOTES.md has the rules, and the questions that are still open.

Help that has waited to be confirmed for more than the days allowed is held up. It still doesn't count, but the Overdue page lists it below the lessons, with a row for each pair. Only that pair and the owner see a row, since it gives their hours.

A stylist who can't teach what they owe, or an owner, can offer a pair's oldest lessons to another stylist, with Hand over on the pair's page. They change hands, with their dates, once the apprentice and that stylist have both agreed on their first screens.

Nothing is handed over while a lesson that the giver logged for that apprentice is waiting to be confirmed. That doesn't cover one that's logged after the handover, or that was questioned and is confirmed after it. Such a lesson settles the giver's next, or counts as taught ahead, and the taker still owes what they took.

To catch a wrong year, an entry can't be logged for, or moved to, a day more than 364 days before the salon's date. One that keeps its day still counts, however old it becomes, and can be confirmed, questioned, edited and deleted.

An apprentice's help for one day can come to 24 hours at most, with all stylists together. A day that an earlier version saved with more still counts, and can be changed in any way that adds nothing to it.

A name may hold only letters, accents, digits, punctuation and spaces, in any alphabet, and needs at least one letter. The zero-width joiners and selectors that some alphabets spell with count as accents, and don't make a name different. So symbols, emoji, thin spaces and other hidden characters are refused. That doesn't stop names that merely look alike, as with a letter from another alphabet, an accent or a letter that a font draws faintly or not at all, or words that swap places in a name that's partly right-to-left. A name that was saved before this rule stays until its person changes it, even if they leave and are let back in.

## Starting it

    OWNER_EMAIL=you@example.com OWNER_PASSWORD=choose-a-password stet run

Open http://127.0.0.1:8080, sign in, set the terms, and invite the others under People. With no mail settings, `stet run` prints each invitation's link, and a built server does so if you set SMTP=log. The server also starts without those two settings, but nobody can sign in until there's an owner. Owners can demote or disable each other.

To send an invitation again, invite that address with the same name and role. To invite someone else there, withdraw it first.

`.ci/run` proves the claims and runs the tests, which need Node 22.15 or later, and Chromium. Run `stet accept` after changing a saved type.

## What's proved

For every change that's saved (src/state.stet, src/entry_rules.stet and src/offer.stet):
- Only its author logs, edits or deletes an entry. Apprentices log help and stylists log lessons, never with themselves.
- Only the other person confirms or questions an entry, and they can't take a confirmation back.
- A new or edited entry is unconfirmed.
- Nothing is logged for, or moved to, a day after the salon's date or more than 364 days before it. Working out that date is only tested.
- No change adds to an apprentice's help for a day and leaves it above 24 hours, counting all of that day's help, with any stylist and whatever its status. Logging and editing check the new total on every call, and the proof is that nothing gets round that check.
- Only an owner sets terms. They're dated the day that they're set, and past terms are never changed.
- An entry that's logged, or moved to another day, takes the rate in force on that day. One that keeps its day keeps its rate.
- Once someone has a name, nobody else changes it, by an invitation or in any other way.
- Only the apprentice changes what they'd like to learn.
- Only a pair's stylist or an owner makes an offer. The taker, who would take the lessons over, is never one of that pair.
- An offer starts with nobody's agreement. Only the apprentice and the taker can agree, each for themselves, and nothing else in it changes. Only those two, its maker or an owner can end it.
- Lessons change hands only once the apprentice and the taker have each answered the offer. That the answer has to be Agree, and not Decline or Withdraw, is only tested.
- No lesson changes hands while one that its giver logged for that apprentice is waiting to be confirmed.
- A handover gives just that offer's lessons to its taker, and ends the offer. It's never changed or removed.

For an invitation (src/people.stet):
- It sets a role only for someone who has no name saved yet, so never for someone who's already invited. Refusing one with another name or role, sending nothing and keeping the link are only tested.

For agreeing to an offer (src/offers.stet):
- It succeeds only for the apprentice or the taker, and only if the offer's three people and its dates are just what their screen sent back. It changes no entry, wish or other offer.

For confirming, questioning and deleting an entry (src/entries.stet):
- Each succeeds only if the entry says just what the person's screen sent back, and then it takes effect. Confirming a batch confirms all of it. None of them changes any other entry.
- Whatever the rates have been, confirming an entry or a batch, however old, never leaves a pair with fewer lessons earned, and never moves an earned lesson to a later day.

For any history of terms (src/terms.stet):
- A day goes by the last terms that had begun by then, so later terms never reach back. Days before the salon had any terms go by those of its first day.

For any list of entries and any handovers (src/ledger.stet, src/ledger_proofs.stet, src/queue.stet and src/standing.stet):
- An unconfirmed entry makes no difference to the count.
- Every confirmed minute of help is in an earned lesson or left over, exactly once, and what's left over isn't enough for a lesson at the last help's rate.
- No lesson takes more minutes than the highest rate of the pair's confirmed help.
- Help counts by day, and within a day in the order that it was logged. Its minutes are added to what's left over, and earn as many lessons as they pay for, on its day and at its rate. While the rate stays the same, that's the total divided by the rate.
- After a cut in the rate, what's left over may be enough for a lesson by itself. It then all goes into one lesson, on the day of the next help, whose own minutes count from nothing.
- Confirming a pair's most recently logged entry leaves the lessons already earned as they were, whatever its rate, unless it's for a day before some confirmed help.
- Each confirmed lesson settles one that the stylist owes that apprentice, or is taught ahead. Those still owed are listed oldest first. Without a handover, the first taught settles the first earned, so those still owed are the newest. Which one it settles after a handover is only tested.
- A pair's list of lessons shows each one that the stylist has kept or taken over, once. It gives the right status and wait, the lesson that settled it, and whether it was taken over. Finding those that they've handed over is only tested.
- A wait is the number of days since the lesson was earned, and never below 0. It's overdue exactly when that's more days than are allowed.

For any saved data (src/access.stet, src/access_proofs.stet, src/held_up.stet, src/pairs.stet and src/waiting.stet):
- Every earned lesson is with exactly one stylist, once: whoever took it last, or else the one with whom it was earned. It has the date that it was earned, and nobody has a lesson that isn't earned now.
- Only its pair and owners can read an entry. Three things are worked out from other people's entries: the shared board, whether an offer is still of the oldest lessons owed with no lesson waiting, and the dates of handed lessons. That these give away no more is only tested.
- The check on who may see an offer lets in only its three people and owners. That every screen goes through that check is only tested.
- A pair's figures count all of its own entries and the lessons that it has taken over, and nobody else's entries.
- The shared board has every overdue lesson and no other, on one card for each pair, whoever looks.
- The owner's list has every pair that has an entry or a handover. The sort behind it gives each pair once, with the longest wait first and those that are owed nothing last. That the owner gets just that order is only tested. The page also sets apart some pairs where someone has left.
- The list of held-up help has just one row for each pair that has any, unless one of them has left. An owner gets every row, and anyone else gets just their own. Telling who has left is only tested.
- A row's count, total time, oldest day and days since are of just that pair's held-up help, with each entry counted once. Help is held up if it's waiting, and its day is more than the days allowed before today. A lesson or questioned help never is.
- Those rows go by their oldest day, then by the apprentice's name and then by the stylist's. Looking up the names is only tested.
- The salon's time zone and the days allowed come from the newest terms.

Where the proofs stop:
- They don't hold a handed lesson to the date that was agreed. It's, say, the second that the apprentice has earned with a stylist, so its date moves if that help changes.
- The rules for every change are checked at each one too, but say nothing of what's saved already. So entries that an earlier version saved aren't checked again.
- The store's indexes aren't private. Any query could learn from them who has a log with whom, and on which days an apprentice helped. That none gives this away is only tested.
- The proofs cover working out the board, the lists and a pair's figures. Fetching the data, the user and the date for that, and showing the answer, are only tested.
- They take Stet's word for its store, calendar and time zones, and that a later id sorts after an earlier one, which is what "newest" and "the order that it was logged" rest on. They say nothing of a call that panics.

## What's only tested

- That what's allowed works, that what's typed is what's saved, and that each refusal says why.
- That the parts fit together. src/salon_runs.tests has four pairs log, confirm, question, edit, delete and hand lessons over on the real server, while the terms change, days pass and it restarts. After each step, every pair's count and lessons, the owner's list, and each person's pairs, board and held-up help are compared with the plain model in src/paper_log.tests. src/handover_runs.tests compares many more runs with it, in which three stylists hand lessons on and back.
- That an offer is of the oldest lessons owed and to a stylist who's still here, that a pair has one at most, that none is made while a lesson is waiting, and when it's out of date.
- That data which an earlier version saved still opens, with the same names and counts. src/earlier.tests says what's in that sample.
- That an edit from an out-of-date screen is refused, and that races, lost replies, crashes and restarts lose or repeat nothing.
- That no reply gives away another pair's entries or held-up help, what its apprentice would like to learn, or anyone's email address, and that a handover shows neither stylist the other's entries, hours or wishes. An offer's taker can't tell a waiting lesson from any other change in the giver's log that puts it out of date.
- The order of the shared board, whom a person may log with, what happens when someone leaves, and which pairs need a stylist.
- Accounts, and everything on the page, including its figures and lists. The entry forms are measured in Chromium, at widths from 320 px up.

Only checked at run time, at each handover: just after it, the apprentice is owed the same lessons since the same days, less the oldest handed ones that teaching ahead settles. One that broke this wouldn't be saved.

Only checked at run time, at each change: nobody but an owner sets someone else's name, and nobody is given a name that someone at the salon has, or that holds anything but what's listed above. Which names count as the same is only tested, and so is that no control, format or blank character can hide in one.

## Reading the code

src/ is the server. Begin with entry.stet, entry_rules.stet and ledger.stet, and then access.stet, which says who may see and do what. For handovers, go on to offers.stet, handover.stet and queue.stet. The two files that end in _proofs.stet never run. site/src/ is the page, with a file for each screen, and share/ is for both.

The page uses Stet's look, data table, pagination, dialogs, menus, tabs, toasts, avatars and icons. It leaves out the combobox, since a salon's few names are quicker to tap than to type. Entries, handovers and people are lists and not data tables, since each row is a line of text with its buttons.

## Putting it online
For a hosting service, run `stet release --verify --target x86_64-linux-gnu` and then `stet deploy docker`, which adds a Dockerfile and out/backup. Ship everything in out/, and give it these settings. `stet doc DEPLOY BACKUPS` has the rest.
- HOST=0.0.0.0 serves other machines, and PORT is 8080 by default. HOSTS lists the names that people call it by, separated by commas, such as lessons.example.com. The server refuses any other, apart from an address or a local name such as localhost.
- STET_BEHIND_PROXY=https says that a proxy in front of it handles TLS. With no proxy, as on a local network, set it to `none`. Passwords and cookies then travel unencrypted.
- DATA is the folder that it saves in, which has to be on a disk that lasts. After the first start, set DATA_THERE=1, so that it won't start empty if that disk is missing. Back it up with `out/backup --from FOLDER --to NEW_FOLDER`, and never with cp.
- OWNER_EMAIL and OWNER_PASSWORD add an owner. Use an address that's yours, since its mail can reset the password. If no owner can sign in, a new address adds another.
- SMTP is the mail relay's HOST:PORT, and SMTP_LOGIN is user:password@HOST if it needs a login. MAIL_FROM is the sender's address, and SITE_URL is where a mail's links lead.
