# Reviews

## 8 January 2027, of f333281

One small bug, in names. I saw no wrong count, lost data, leak or panic.

### Bug: some invisible characters make a taken name free
- **Input.** Sam and Tess are stylists. Under Your account, Tess saves the name "Sam" followed by U+2800, the blank Braille character that people paste to get an invisible letter.
- **Right answer.** It's refused with "Someone at the salon has that name", as it is with U+200B or U+3164. NOTES.md says that invisible characters don't make a name different. The owner has allowed only lookalike letters.
- **What it did.** It said "Your name has been saved." In Chromium, Ann's Log help form then offered "Sam" and "Sam", and her help to Tess read "Ann helped Sam". The server also accepts "Sam" followed by U+0001, U+007F or U+FFF9. It's unlikely to happen by accident.

### For the owner to decide
Each of these follows NOTES.md, so it isn't a bug. I tried each, with 10 hours to a lesson and 14 days allowed.

1. **Should a lesson be handed over when it has been taught, but not yet confirmed?** Sam owes Ann one lesson, teaches it and logs it. It's handed to Tess, and Ann then confirms Sam's lesson. Tess stays on the shared board, 30 days late with it. Sam is one ahead, so Ann's next 10 hours with him bring no lesson. The offer doesn't say that a lesson is waiting.
2. **Should a taker be asked again when what they took changes?** Tess takes over Sam's one lesson, which is 2 days old. Sam then confirms 10 hours from 60 days ago. Tess is at once on the shared board as 60 days late, and Sam owes the lesson that she agreed to, which isn't overdue. If the apprentice deletes all that help, the next lesson that she earns with Sam goes to Tess, and nobody is asked.
3. **Should questioned help be listed once it's old?** Uma questions 10 hours from 40 days ago with the word "no", and the row of held-up help is gone. The apprentice can't send it back as it is, since saving it unchanged leaves it questioned. So a stylist who never confirms can still stay off the Overdue page.
4. **Should withdrawing an invitation warn that help was logged to that person?** Val is invited at a mistyped address, and Di logs 10 hours to her. The owner withdraws that invitation, and sends another to the right address. Val has nothing to confirm, the row of held-up help is gone, and Di's card says that Val "Has left". The hours count only if Di logs them again.

### What I tried
- **Counts.** Two random runs on the built server, compared after each step with a model that I wrote from the tickets. They had 3,000 entries, 2,000 edits, 2,800 handovers, deletions, questions, new rates, time zones a day apart and 19 restarts. What was owed, taught ahead, left over and held up always agreed.
- **Callers.** A visitor and two outsiders reading or changing a pair's entries and offer, and the owner answering for them. Eight agreements at once, one entry sent eight times, and a kill followed by a restart.
- **The page, in Chromium.** A double click, a double tap and a held Enter on Confirm, Confirm all with 2,000 entries, and Overdue at a phone's width.
- **The page, in scenes.** An entry that changes under an open dialog, two edits of one entry, a reload while typing, and replies lost for two minutes. A tab that's hidden overnight or in a far time zone, and odd hours, rates, zones, names and addresses.
- **Size.** With 20,000 entries and 200 handovers, the first screen's query and each of the salon's lists took under 0.1 s.
- **The claims.** In a scratch copy, I made Decline complete a handover, and reversed the owner's list. Every claim was still proved, and tests caught both. README.md had called both proved.

I didn't try data that an earlier version saved, or a real mail relay.
