# Lessons Owed

This is a web app for a blow-dry salon, where the hours that apprentices spend assisting earn them lessons. Apprentices log their help, stylists log their lessons, and nothing counts until the other person confirms it. Each pair sees what's owed and since when, everyone sees what's overdue, and the owner gets the longest waits first.

The Overdue page also lists help that's held up, which has waited too long to be confirmed. A stylist who can't teach what they owe can offer it to another, with **Hand over** on the pair's page. It changes hands once that stylist and the apprentice agree. NOTES.md has the rules, and AGENTS.md is for programmers.

## Try it

    OWNER_EMAIL=you@example.com OWNER_PASSWORD=choose-a-password stet run

1. Open http://127.0.0.1:8080, and sign in with that address and password.
2. Press **Set the terms**. Ten hours now earn a lesson, which is overdue after 14 days.
3. Under **People**, invite Ann at ann@example.com as an apprentice, and Sam at sam@example.com as a stylist. With no mail settings, the terminal prints a link for each.
4. Open Ann's link, set a password, and sign in with it. Press **Log help**, choose Sam, enter 10 hours, and press **Log it**.
5. Open Sam's link, set a password, and sign in with it. Press **Confirm**, and Ann's card says "You owe 1 lesson".
6. Press **Log a lesson**, enter 45 minutes, and press **Log it**.
7. Sign out, sign in as Ann, and press **Confirm**. Sam's card says "All square".

## How far you can rely on it

`.ci/run` proves the claims and runs the tests, which need Chromium and Node 22.15 or later.

### Proved

- Only its author logs, edits or deletes an entry, and only the other person confirms or questions it. An edit removes a confirmation, but whoever gave one can't take it back.
- Nobody confirms an entry, or agrees to an offer, that differs from what their screen sent back.
- Nothing is logged for a day after the salon's date, or more than 364 days before it.
- Only an owner sets terms, and past terms never change. An entry takes its day's rate, and keeps that unless it's moved.
- Nobody changes another person's name, or what they'd like to learn.
- Unconfirmed entries count for nothing. Every confirmed minute of help is in one earned lesson or is left over, and confirming never loses an earned lesson or makes it later.
- Without a handover, a lesson settles the oldest one owed.
- Every earned lesson is with exactly one stylist. It changes hands only once the apprentice and the new stylist have both answered, and never while a lesson that the giver logged for that apprentice is waiting to be confirmed.
- Only its pair and owners can read an entry. The shared board, the dates of handed lessons and whether an offer is out of date are worked out from other people's entries.
- The shared board has every overdue lesson and no other, and the owner's list has every pair with an entry or a handover. A row of held-up help counts just that pair's, and goes only to them and to owners.

The proofs cover working these out, and not fetching the user and the date, or showing the answer. They take Stet's word for its store and calendar, and say nothing of a call that panics. The rules for changes don't cover what an earlier version saved. The store's indexes aren't private, so it's only tested that no query tells from them who helped whom.

### Checked at each change

A change that breaks a rule in `State.rules` isn't saved. Most of those rules are proved too, but these rest on a check:

- No change adds to an apprentice's help for a day and leaves it above 24 hours. It's proved that nothing gets round this check.
- Only an owner names someone new, and a new name has to be free and hold only what's allowed.
- A handover leaves the apprentice owed the same lessons since the same days, less any that were taught ahead.

### Only tested

- What's allowed works, what's typed is what's saved, and each refusal says why.
- Counts on the real server agree with a plain model, through random edits, new terms, handovers and restarts.
- Replies give away nothing more of anyone's entries, offers, wishes or email address.
- A handover takes Agree and no other answer, and is of the oldest lessons owed. Later lessons then settle the right ones.
- Races, lost replies and crashes lose or repeat nothing, and an earlier version's data still opens.

All the rest is only tested too, including accounts, invitations, leavers, comparing names, the order of the board and of the owner's list, and the whole page.

## Put it online

Run `stet release --verify --target x86_64-linux-gnu` and then `stet deploy docker`. Ship everything in out/ to your hosting service, with these settings.

- Set HOST=0.0.0.0, and list the site's names in HOSTS, with commas between them. PORT is 8080 by default.
- Set STET_BEHIND_PROXY=https if a proxy handles TLS. With no proxy, set it to `none`, and passwords then travel unencrypted.
- DATA is the folder that it saves in, on a disk that lasts. After the first start, set DATA_THERE=1, so that it won't start empty if that disk is missing. Back it up with `out/backup --from FOLDER --to NEW_FOLDER`, and never with cp.
- OWNER_EMAIL and OWNER_PASSWORD add an owner. Use your own address, since its mail can reset the password. If no owner can sign in, a new address adds another.
- SMTP is the mail relay's HOST:PORT, or `log` to print each mail. SMTP_LOGIN is user:password@HOST, if it needs one. MAIL_FROM is the sender, and SITE_URL is where links lead.

## Limits

- A name holds only letters, accents, digits, punctuation and spaces, in any alphabet, and needs a letter. Two can still look alike, by a letter from another alphabet, a mark that a font barely draws, or words that swap places in right-to-left text. A name saved before this rule stays until its person changes it.
- A handover isn't undone by a lesson that the giver had already taught, if that's logged afterward, or was questioned and is confirmed afterward. It settles the giver's next or counts as taught ahead, and the new stylist still owes what they took.
- A handed lesson's date moves if older help is confirmed, and nobody is asked again.
- A mistyped rate sticks to its days, and the first day's rate sticks to all earlier ones.
- Withdrawing an invitation strands the help that was logged to that person, with no warning. It has to be logged again.
- The owner isn't told of mail that can't be delivered.
- Questioned help is off the held-up list until it's edited.
- Overdue lessons that are owed to someone who has left stay on the shared board.

## The page

It uses Stet's own parts, apart from the combobox, since a few names are quicker to tap than to type. Entries, handovers and people are lists and not data tables, since each row is a line of text with its buttons.
