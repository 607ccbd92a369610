# Reviews

## 8 January 2027, of f333281

One small bug, in names. I saw no wrong count, lost data, leak or panic.

### Bug: some invisible characters make a taken name free
- **Input.** Sam and Tess are stylists. Under Your account, Tess saves the name "Sam" followed by U+2800, the blank Braille character that people paste to get an invisible letter.
- **Right answer.** It's refused with "Someone at the salon has that name", as it is with U+200B or U+3164. NOTES.md says that invisible characters don't make a name different. The owner has allowed only lookalike letters.
- **What it did.** It said "Your name has been saved." In Chromium, Ann's Log help form then offered "Sam" and "Sam", and her help to Tess read "Ann helped Sam". The server also accepts "Sam" followed by U+0001, U+007F or U+FFF9. It's unlikely to happen by accident.

### For the owner to decide
Each of these follows NOTES.md, so it isn't a bug. I tried each, with 10 hours to a lesson and 14 days allowed.

1. **Should a lesson be handed over when it has been taught, but not yet confirmed?** Sam owes Ann one lesson, teaches it and logs it. It's handed to Tess, and Ann then confirms Sam's lesson. Tess stays on the shared board, 30 days late with it. Sam is one ahead, so Ann's next 10 hours with him bring no lesson. The offer doesn't say that a lesson is waiting.
2. **Should a taker be asked again when what they took changes?** Tess takes over Sam's one lesson, which is 2 days old. Sam then confirms 10 hours from 60 days ago. Tess is at once on the shared board as 60 days late, and Sam owes the lesson that she agreed to, which isn't overdue. If the apprentice deletes all that help, the next lesson that she earns with Sam goes to Tess, and nobody is asked.
3. **Should questioned help be listed once it's old?** Uma questions 10 hours from 40 days ago with the word "no", and the row of held-up help is gone. The apprentice can't send it back as it is, since saving it unchanged leaves it questioned. So a stylist who never confirms can still stay off the Overdue page.
4. **Should withdrawing an invitation warn that help was logged to that person?** Val is invited at a mistyped address, and Di logs 10 hours to her. The owner withdraws that invitation, and sends another to the right address. Val has nothing to confirm, the row of held-up help is gone, and Di's card says that Val "Has left". The hours count only if Di logs them again.

### What I tried
- **Counts.** Two random runs on the built server, compared after each step with a model that I wrote from the tickets. They had 3,000 entries, 2,000 edits, 2,800 handovers, deletions, questions, new rates, time zones a day apart and 19 restarts. What was owed, taught ahead, left over and held up always agreed.
- **Callers.** A visitor and two outsiders reading or changing a pair's entries and offer, and the owner answering for them. Eight agreements at once, one entry sent eight times, and a kill followed by a restart.
- **The page, in Chromium.** A double click, a double tap and a held Enter on Confirm, Confirm all with 2,000 entries, and Overdue at a phone's width.
- **The page, in scenes.** An entry that changes under an open dialog, two edits of one entry, a reload while typing, and replies lost for two minutes. A tab that's hidden overnight or in a far time zone, and odd hours, rates, zones, names and addresses.
- **Size.** With 20,000 entries and 200 handovers, the first screen's query and each of the salon's lists took under 0.1 s.
- **The claims.** In a scratch copy, I made Decline complete a handover, and reversed the owner's list. Every claim was still proved, and tests caught both. README.md had called both proved.

I didn't try data that an earlier version saved, or a real mail relay.

## 8 January 2027, a second review, of 29e9e5c

The code is the same as above, so I looked where that review didn't. I found two small bugs, both in what the page shows. I saw no wrong count, lost data, leak or panic.

### Bug: on a narrow phone, the hours that you type can't be read
- **Input.** In Chromium, as a phone that's 320 px wide, Ann opens Log help, and types 12 in Hours and 45 in Minutes.
- **Right answer.** She can read both numbers before she logs them, since they're what earns her lessons.
- **What it did.** Each field showed a sliver of one digit, and the labels ran together as "HoursMinutes". At 344 px the hours still didn't fit. From 360 px it's fine.

### Bug: a name that's written backwards can show as someone else's
- **Input.** Sam and Tess are stylists. Tess saves the name U+202E, "maS", U+202C. Those two invisible characters have a browser draw what's between them from right to left.
- **Right answer.** It's refused, or doesn't show as "Sam". People pick each other by name, and the owner has allowed only lookalike letters from another alphabet.
- **What it did.** The name was saved, and in Chromium, Ann's Log help form offered "Sam" and "Sam", the second with an empty avatar. It takes intent. It's close to the first review's bug, but here the letters differ even with the invisible characters left out.

### For the owner to decide
None of these breaks NOTES.md. I tried each.

1. **Should a mistyped rate be correctable?** The owner's first terms say 1 hour in place of 10, and they correct that the next day. Ann then logs 10 hours for a day before the first. Sam sees only "Ann helped Sam for 10 h", confirms it, and owes 10 overdue lessons. The first day and all earlier ones keep the wrong rate for good, and no entry shows its rate.
2. **Should lessons that are owed to a leaver stay on the shared board?** Ann leaves while Sam owes her an overdue lesson. The whole salon goes on seeing "Sam owes Ann", marked "Ann has left", though the owner's totals say that none is overdue. Sam can't log a lesson, even for a day before she left, and it can't be handed over. It stays until she's let back in.
3. **Should inviting an address again change its name and role without a warning?** Val is invited as a stylist. People has no way to resend that, so the owner types her name and address again. The form starts at Apprentice, and she joins as one. If the owner instead invites Wendy at that address, Val is gone from People, and the 10 hours that Ann logged to Val are now Wendy's to confirm.
4. **Should the owner be told when an invitation can't be delivered?** The relay refuses the address. Inviting still succeeds, and the person stays listed as invited. Only the server's log says that the mail was given up.

### What I tried
- **Data that earlier versions saved.** I built cde2ad8 and 7e10abd, saved 200 entries with each, killed it, and started today's build. Every entry and count was the same, at one rate throughout, and a handover then worked. Entries for the years 0001 and 0027, which the first one allowed, broke nothing. Going back to cde2ad8 after a handover was refused, and lost nothing.
- **The data folder.** A journal that's cut short, altered, emptied or removed stops the server with a clear message. So do a second server on the same folder, and a missing disk with DATA_THERE. A folder that's reached through a link works.
- **Mail, through an SMTP relay on this machine, without TLS or a login.** Odd addresses, a relay that's slow or refuses or defers, missing settings, and a kill with mail waiting. A deferred invitation came five minutes later, and worked.
- **Accounts.** Used, replaced and expired links, a changed password, and OWNER_EMAIL set to a stylist's address or a new one.
- **The page, in Chromium.** A session that ends under an open form, and then the same person or another signs in. Back after signing out or with a dialog open, an owner who's demoted while looking, two owners editing the terms, and help that's logged under an open Confirm all. Sorting and paging 30 pairs, long and Hebrew names, widths from 320 to 1,300 px, decimal commas, and all 418 of Chromium's time zones as the salon's.
- **In scenes.** A clock that's put back three days across a restart, and a full disk followed by a power cut.

I couldn't try backups, since `stet deploy` needs a tool that wasn't installed.
