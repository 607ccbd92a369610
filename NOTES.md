# Notes

## Open questions
There are none.

## Rules that always hold
What each person may see and do:

- An **apprentice** logs their help to a stylist, and confirms or questions the lessons that are logged for them.
- A **stylist** logs the lessons that they teach, and confirms or questions the help that's logged to them.
- An **owner** is a stylist who also sets the terms, invites people and gives roles, reads every pair's log, and gets the list of waits, longest first.
- Only the two people in a pair, and the owner, can read that pair's entries.
- Everyone at the salon sees who owes whom an overdue lesson, since when, and whether it was taken over. Hours, notes and lessons that aren't overdue are for the pair and the owner, apart from the dates of lessons that are offered or handed over.
- Someone who isn't signed in sees nothing, and nobody joins without an invitation.
- Nobody takes a name, or is invited under one, that holds anything but what README.md lists. A name that was saved earlier stays until its person changes it.
- An invitation never changes the name or role of someone who's already invited. Until it's accepted, inviting that address with the same name and role sends a new link. With another name or role it's refused, sends nothing, and says who is invited there and as what.

Entries:

- Nobody logs an entry in someone else's name, or with themselves.
- Only an apprentice logs help, and only a stylist logs a lesson.
- Nothing is logged for a day that hasn't come yet at the salon.
- Nothing is logged for, or moved to, a day more than 364 days before the salon's date.
- No change adds to an apprentice's help for a day and leaves it above 24 hours, counting every stylist, and whether it's waiting, questioned or confirmed. Lessons don't count toward that. A day that was saved with more still counts, and takes any change that adds nothing to it.
- Only the other person confirms or questions an entry. The owner can't do it for them.
- Nobody confirms something other than what their screen showed.
- Only its author edits or deletes an entry.
- Editing an entry removes its confirmation.
- Whoever confirmed an entry can't take that back.

Counting:

- Nothing counts until the other person confirms it.
- Whatever the rates have been, confirming help never leaves a pair with fewer lessons earned, and never moves an earned lesson to a later day.
- Every confirmed minute is in one earned lesson or is left over. What's left over carries toward the next lesson with the same stylist.
- No lesson takes more minutes than the highest rate of that pair's confirmed help.
- A lesson always settles the oldest one owed, and only that one.
- A lesson that's taught when none is owed counts as taught ahead, and settles the next one that's earned with that stylist, or handed to them.
- Only the owner sets the terms, and a new rate never changes what's been earned.
- A new rate applies to help given from that day on, apart from what's logged already.
- Terms are dated the day that they're set. An entry takes the rate of its day when it's logged or moved to another day, and otherwise keeps its rate.
- A lesson is overdue once it has been owed for more days than the owner allows. Changing that number applies at once, to every lesson.
- Every overdue lesson is on the shared board.

Help that's held up:

- Help is held up when it's waiting to be confirmed, and its own day is more than the days allowed before today. Questioned help isn't held up, and nor is a lesson.
- The Overdue page has one row for each pair with held-up help, unless either of them has left.
- Only that pair and owners see its held-up help, though everyone sees the overdue lessons above it.
- A row's figures are of just that pair's held-up help, with none missed or counted twice.
- Listing help doesn't make it count. It changes nothing about what's owed, what's overdue or the order of the owner's list.

Handing lessons over:

- Only the stylist who owes them, or an owner, offers lessons, and they're the pair's oldest owed. The taker is another stylist or owner, and never the apprentice. The taker and the apprentice must both be at the salon.
- A pair has one open offer at most. Only its three people and owners see it.
- No lesson changes hands unless the apprentice and the taker have each agreed to just what their screens showed. Nobody answers for them, and making an offer isn't agreeing to it.
- Either of those two can decline an offer, and its maker or an owner can withdraw it. A handover is final, though a new offer can hand its lessons on or back.
- An owner who made an offer and is no longer an owner can withdraw it only if they're one of its three people, since nobody else may see it.
- Nobody agrees to an offer while it's out of date: while its lessons aren't the pair's oldest owed with the same dates, or the apprentice or the taker has left, or the taker is an apprentice.
- No lesson changes hands while one that its giver logged for that apprentice is waiting to be confirmed. Until then a new offer is refused, and an open one is out of date. A questioned lesson stops neither.
- A handover never makes, loses or redates a lesson. Every earned lesson is with exactly one stylist, and just after a handover the apprentice is owed the same lessons since the same days, less any that teaching ahead settles.
- A handover shows neither stylist the other's entries, hours or wishes, and those stay where they were, as do leftover minutes.

## Other rules that you'd notice
- Nothing can be logged until the owner has set the terms. Earlier days go by the terms of that first day, including any change made on it. A later correction doesn't reach them.
- A lesson is owed from the day of the help that completed it, however late that was confirmed. Entries for one day count in the order that they were logged.
- Each help counts at its own rate. If the minutes carried into it already come to that rate, as they can after a cut, they make exactly one lesson, which takes all of them and is owed from that help's day. Its own minutes then count from nothing. If they come to less, they're added to its own.
- A rise counts as a cut does wherever help at the higher rate is counted before help at the lower. That's help that's logged for an earlier day after a rise on the salon's first day, or an older entry that's moved to the day of a rise.
- Leftover minutes carry over a change of rate as they are, so a cut alone earns nothing until the pair's next confirmed help at the new rate.
- An entry is from 1 minute to 16 hours long. A lesson counts as one, however long it took.
- The refusal of a day that's too far back shows at the day's field, and says to check the year. For a year such as 0027, it says to enter the year in full.
- From 320 px wide, an entry's form shows its whole day, hours and minutes, and their labels.
- Saving an entry without changing it isn't an edit, so it stays confirmed.
- A form that's open keeps the people that it offered. If a change of staff has since ruled out that entry, it's refused, and never goes to someone else.
- An entry can't be moved to another person. Delete it and log it again.
- A question needs a reason. The entry can still be confirmed as it is, and editing it clears the question.
- Someone who has left can't sign in, and nothing new is logged with them. Help that a stylist hadn't confirmed before leaving doesn't count. What a leaver logged can still be confirmed. What they confirmed can still be edited, after a warning that they can't confirm it again.
- Overdue lessons that are owed to someone who has left stay on the shared board, and can't be handed over.
- A row of held-up help gives both names, how many entries are held up, their total time, and the oldest one's day with the days since, and links to the pair's page. The oldest day comes first, and ties go by the apprentice's name and then the stylist's. As on the shared board, capitals sort before small letters, and accented letters after both. Someone who has no rows to see gets no heading.
- A pair is "All square" only if nothing is owed, taught ahead or unconfirmed. If there are only unconfirmed entries, of either kind and questioned or not, it says how many, as in "2 entries unconfirmed".
- A change of role keeps a pair's log. A stylist can still log lessons for a former apprentice of theirs, or one whose lessons they've taken over.
- If a stylist has left or been made an apprentice, and owes lessons to someone who's still here, the pair is in the owner's main list and totals, marked "Needs a stylist". Any other pair that someone has left is set apart.
- Handed lessons join the taker's log on the day of the second agreement, oldest first, after the entries that were logged by then for that day. A lesson taught before that keeps what it settled, and those taught ahead settle the oldest handed ones at once. Later lessons settle the oldest owed, handed or not, and between equal dates, the one that joined first. An entry that's moved to that day goes by when it was first logged.
- If a new time zone has put the salon's date back, handed lessons still join after all that's in the taker's log.
- What's handed over is, say, the second lesson that the apprentice earned with a stylist. It has the date of whichever is second now, and joins the taker's log no sooner than that day. While there's no second, nobody owes it. Nobody is asked again when that changes.
- A lesson that the giver teaches never settles one that's been handed over, whatever day it's logged for.
- A lesson that's handed back is marked "Taken over", and joins that stylist's log as any handed lesson does. Their list of lessons has it once, and no longer as handed over. The pair's page records both handovers.
- The offer form's "How many lessons" starts at the number owed when the form is opened, and doesn't change by itself after that.
- Someone who has agreed to an offer can still decline it, until the other agrees. If an out-of-date offer comes right again, an agreement that was given to it stands.
- An offer that's out of date for a waiting lesson says that the apprentice has to confirm or question it. A taker is only told that these are no longer the oldest lessons owed, as they would be once it's confirmed, unless they're an owner, who can read that log anyway.
- A pair that has given or taken lessons stays on the lists, even with no entries.
- An apprentice can tell each stylist what they'd like to learn next. Only the pair and the owner see that, and it stays until the apprentice changes it.
- Nobody can take a name, or be invited or let back in under one, that someone at the salon already has. Case, extra spaces and zero-width characters don't make a name different. A lookalike letter from another alphabet does, and so does a blank or control character in a name that was saved earlier.
- An invitation that's sent again goes by that same comparison of names, and keeps the name as it was first typed.
- An owner who's added by OWNER_EMAIL is called Owner until they change it, or Owner 2 and so on if that's taken.
- Withdrawing an invitation gives no warning of help that was logged to that person, who then counts as having left.
- The owner isn't told if an invitation can't be delivered.
