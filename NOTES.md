# Notes

## Open questions
Each says what the app does for now.

- **May a salon that has only raised its rate see minutes counted as after a cut?** It does in rare cases, where help at the higher rate is counted before help at the lower: help that's logged for an earlier day after a rise on the salon's first day, or an older entry that's moved to the day of a rise. Say that Ann logs 1 hour on the first day at 5 hours a lesson, the rate is raised to 10 that day, and she then logs 9 hours for the day before. She's owed 1 lesson with 1 hour left over. Making that 2 would let a later confirmation take one away.
- **Who teaches what a stylist owed when they left?** The owner has left this as it is for now. Nobody does, since a lesson is owed by one stylist. It stays on the lists, marked and set apart, and isn't in the owner's totals. A stylist who's made an apprentice can't log the lessons that they owe either, and those aren't marked.

## Rules that always hold
What each person may see and do:

- An **apprentice** logs their help to a stylist, and confirms or questions the lessons that are logged for them.
- A **stylist** logs the lessons that they teach, and confirms or questions the help that's logged to them.
- An **owner** is a stylist who also sets the terms, invites people and gives roles, reads every pair's log, and gets the list of waits, longest first.
- Only the two people in a pair, and the owner, can read that pair's entries.
- Everyone at the salon sees who owes whom an overdue lesson, and since when. Hours, notes and lessons that aren't overdue are for the pair and the owner.
- Someone who isn't signed in sees nothing, and nobody joins without an invitation.

Entries:

- Nobody logs an entry in someone else's name, or with themselves.
- Only an apprentice logs help, and only a stylist logs a lesson.
- Nothing is logged for a day that hasn't come yet at the salon.
- Nothing is logged for, or moved to, a day more than 364 days before the salon's date.
- Only the other person confirms or questions an entry. The owner can't do it for them.
- Nobody confirms something other than what their screen showed.
- Only its author edits or deletes an entry.
- Editing an entry removes its confirmation.
- Whoever confirmed an entry can't take that back.

Counting:

- Nothing counts until the other person confirms it.
- Whatever the rates have been, confirming help never leaves a pair with fewer lessons earned, and never moves an earned lesson to a later day.
- Every confirmed minute is in one earned lesson or is left over. What's left over carries toward the next lesson with the same stylist.
- No lesson takes more minutes than the highest rate of that pair's confirmed help.
- A lesson always settles the oldest one owed, and only that one.
- A lesson that's taught when none is owed counts as taught ahead, and settles the next one that's earned with that stylist.
- Only the owner sets the terms, and a new rate never changes what's been earned.
- A new rate applies to help given from that day on, apart from what's logged already.
- Terms are dated the day that they're set. An entry takes the rate of its day when it's logged or moved to another day, and otherwise keeps its rate.
- A lesson is overdue once it has been owed for more days than the owner allows. Changing that number applies at once, to every lesson.
- Every overdue lesson is on the shared board.

## Other rules that you'd notice
- Nothing can be logged until the owner has set the terms. Earlier days go by the terms of that first day, including any change made on it.
- A lesson is owed from the day of the help that completed it, however late that was confirmed. Entries for one day count in the order that they were logged.
- Each help counts at its own rate. If the minutes carried into it already come to that rate, as they can after a cut, they make exactly one lesson, which takes all of them and is owed from that help's day. Its own minutes then count from nothing. If they come to less, they're added to its own.
- Leftover minutes carry over a change of rate as they are, so a cut alone earns nothing until the pair's next confirmed help at the new rate.
- An entry is from 1 minute to 16 hours long. A lesson counts as one, however long it took.
- The refusal of a day that's too far back shows at the day's field, and says to check the year. For a year such as 0027, it says to enter the year in full.
- Saving an entry without changing it isn't an edit, so it stays confirmed.
- A form that's open keeps the people that it offered. If a change of staff has since ruled out that entry, it's refused, and never goes to someone else.
- An entry can't be moved to another person. Delete it and log it again.
- A question needs a reason. The entry can still be confirmed as it is, and editing it clears the question.
- Someone who has left can't sign in, and nothing new is logged with them. Help that a stylist hadn't confirmed before leaving doesn't count. What a leaver logged can still be confirmed. What they confirmed can still be edited, after a warning that they can't confirm it again.
- A change of role keeps a pair's log. A stylist can still log lessons for a former apprentice of theirs.
- An apprentice can tell each stylist what they'd like to learn next. Only the pair and the owner see that, and it stays until the apprentice changes it.
- Nobody can take a name, or be invited or let back in under one, that someone at the salon already has. Case, extra spaces and invisible characters don't make a name different, but a lookalike letter from another alphabet does.
- An owner who's added by OWNER_EMAIL is called Owner until they change it, or Owner 2 and so on if that's taken.
