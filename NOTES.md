# Notes

## Rules that always hold
Who may see and do what:

- Only an **apprentice** logs help, and only a **stylist** logs a lesson, never in someone else's name or with themselves. An **owner** is a stylist who also sets the terms, invites people, gives roles and gets the list of waits.
- Someone who isn't signed in sees nothing, and nobody joins without an invitation.
- Everyone at the salon sees every overdue lesson: who owes it to whom, since when, and whether it was taken over. A pair's entries, hours, wishes, held-up help and other lessons are only for the pair and owners, apart from the dates of lessons that are offered or handed over.
- Nobody takes a name, or is invited under one, that holds anything but what README.md lists. Nobody takes one that someone at the salon has, or is invited or let back in under it. Once someone has a name, only they change it.
- An invitation never changes the name or role of someone who's already invited.

Entries:

- Only its author edits or deletes an entry, and an edit removes its confirmation.
- Only the other person confirms or questions an entry, and only as their screen showed it. The owner can't do it for them, and a confirmation can't be taken back.
- Nothing is logged for, or moved to, a day after the salon's date or more than 364 days before it.
- No change adds to an apprentice's help for a day and leaves it above 24 hours, counting every stylist and whatever its status, but not lessons. A day that was saved with more still counts, and takes any change that adds nothing.

Counting:

- Nothing counts until the other person confirms it, even if it's listed as held up.
- Only an owner sets terms, which are dated the day that they're set and never change what's been earned. An entry takes the rate of its day when it's logged or moved to another day, and otherwise keeps its rate.
- Every confirmed minute is in one earned lesson, or carries toward the next with the same stylist. No lesson takes more minutes than the highest rate of that pair's confirmed help.
- Whatever the rates have been, confirming help never leaves a pair with fewer lessons earned, or moves one to a later day.
- A lesson settles the oldest one owed, and only that one. If none is owed, it's taught ahead, and settles the next that's earned with that stylist or handed to them.
- A lesson is overdue once it has been owed for more days than the owner allows. Help is held up if it's waiting, and its day is longer ago than that. A change to that number applies at once.
- Each pair with held-up help has one row for it, unless either of them has left, and no entry is missed or counted twice.

Handing lessons over:

- Only the stylist who owes them, or an owner, offers lessons, and they're the pair's oldest owed. The taker is another stylist or owner, and never the apprentice.
- A pair has one open offer at most, which only its three people and owners see. The apprentice or the taker can decline it. An owner can withdraw it, and so can its maker while they may still see it.
- No lesson changes hands unless the apprentice and the taker have each agreed to just what their screens showed. Nobody answers for them, and making an offer isn't agreeing to it.
- No offer is made or agreed to while the apprentice or the taker has left, the taker is an apprentice, a lesson that the giver logged for that apprentice is waiting, or its lessons aren't the oldest owed with the same dates. An open offer is then out of date. A questioned lesson stops nothing.
- A handover is final, and never makes, loses or redates a lesson. Every earned lesson is with exactly one stylist, and just afterward the apprentice is owed the same lessons since the same days, less any that teaching ahead settles.
- A handover shows neither stylist the other's entries, hours or wishes, and moves none of those, nor any leftover minutes.

## Other rules that you'd notice
Terms and rates:

- Terms have from 0.5 to 500 hours, and from 0 to 365 days. Nothing can be logged until they're set, and earlier days go by the last that were set on that first day.
- Help counts by day, and within a day in the order that it was logged. A lesson is owed from the day of the help that completed it, however late that was confirmed.
- Each help counts at its own rate, and leftover minutes carry into it as they are, so a cut earns nothing by itself. If they already come to that rate, they all go into one lesson on that help's day, and its own minutes count from nothing. That can follow a rise too, if help at the higher rate is counted first.

Entries:

- An entry lasts from 1 minute to 16 hours, and a lesson counts as one however long it took. A note, a wish or a question's reason has up to 200 characters.
- A day that's too far back is refused at its field, which says to check the year, or to enter it in full. An entry that keeps its day can be any age.
- Saving an entry unchanged isn't an edit. It can't be moved to another person.
- A question needs a reason. The entry can still be confirmed as it is, and editing it clears the question.
- An open form keeps the people that it offered. If a change of staff has since ruled that choice out, it's refused, and never goes to someone else.
- From 320 px wide, an entry's form shows its whole day, hours and minutes, and their labels.

People:

- A name has up to 100 characters. The zero-width joiners and selectors that some alphabets spell with count as accents, and symbols, emoji and thin spaces are refused. Case, extra spaces and zero-width characters don't make two names different, but a blank or control character in an old name does.
- An owner who's added by OWNER_EMAIL is called Owner, or Owner 2 and so on if that's taken. Owners can demote or disable each other, but not themselves.
- Inviting an address again with the same name and role sends a new link, and keeps the name as it was first typed. With another name or role it's refused, sends nothing, and says who is invited there and as what. To invite someone else there, withdraw it first, and that person then counts as having left.
- Someone who has left can't sign in, and nothing new is logged with them. What they logged can still be confirmed. What they confirmed can still be edited, after a warning that they can't confirm it again.
- A change of role keeps a pair's log. A stylist can still log lessons for a former apprentice of theirs, or one whose lessons they've taken over.
- An apprentice can tell each stylist what they'd like to learn next, which stays until they change it.

Lists:

- The shared board and the held-up rows have the oldest day first, and ties go by the apprentice's name and then the stylist's. A card goes last, and is marked, if either has left. In these and in the forms, capitals sort before small letters, and accented letters after both.
- A held-up row gives both names, the number of entries, their total time, and the oldest day with the days since, and links to the pair's page. With no rows, there's no heading.
- A pair is "All square" only if nothing is owed, taught ahead or unconfirmed. If there are only unconfirmed entries, of any kind, it says how many.
- If a stylist has left or been made an apprentice, and owes lessons to someone who's still here, the pair is in the owner's main list and totals, marked "Needs a stylist". Any other pair that someone has left is set apart.
- A pair that has given or taken lessons is on the lists even with no entries, and its page records each handover.

Handing lessons over:

- The offer form starts at the number owed when it's opened, and doesn't change that by itself.
- Someone who has agreed can still decline, until the other agrees. If an out-of-date offer comes right again, their agreement stands.
- An out-of-date offer gives the first of its reasons, in the order above. A taker who isn't an owner isn't told of a waiting lesson, but only that these are no longer the oldest lessons owed.
- What's handed over is, say, the second lesson that the apprentice earned with a stylist. It has the date of whichever is second now, and while there's no second, nobody owes it. No lesson that the giver teaches settles it.
- Handed lessons join the taker's log oldest first, on the day of the second agreement or their own date if that's later, after the entries first logged by then for that day. If a new time zone has put the date back, they still join after all that's there. Earlier lessons keep what they settled, and those taught ahead settle the oldest handed ones at once. Later ones settle the oldest owed, and between equal dates, the one that joined first.
- A new offer can hand lessons on or back. One that's handed back is listed once, as "Taken over", and no longer as handed over.
