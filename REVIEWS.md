# Reviews

## 9 January 2027, of b3e0edc
I ran the built server with a local mail relay and 157 posted weeks. I tried visitors and doctors on the managers' calls, odd and longest names and notes, dates and weeks out of range, 5,000 random steps by five people at once, two managers demoting each other, a kill and restart, a relay outage and a dead address. In scenes I tried sheets and warnings that were out of date, a hidden tab, a page left open through an outage, changes of role, and the gaps that NOTES.md names. I looked at pictures of the calendar, a sheet and My weeks on a phone, and the printed page. No week was lost or held twice, and no name leaked.

### Bugs
1. **After a relay outage, a stand-in's latest email can say the opposite of what's true.**
   - **Input.** Bo is booked for 8–14 Mar from 9 March, and has had that email. The relay goes down. The manager changes his first day to 10 March, and 20 minutes later changes it back to 9 March. A minute after that, the relay comes back.
   - **Right answer.** Bo can tell from his mail that his first day is 9 March, since that mail is how he learns which day to come.
   - **What happened.** He got "It's now Tuesday 9 March 2027, instead of Wednesday 10 March 2027" first. His last email came 14 minutes later, and said "It's now Wednesday 10 March 2027, instead of Tuesday 9 March 2027". So he'd come on Wednesday, while islanders are told on Tuesday that he's here.
   - **It also happens with a release.** On the built server, with the relay down for 75 seconds, I released Bo, and 70 seconds later booked him again for the same week. He got "has booked you" first, and 50 seconds later "has released you from 11–17 Jan 2027", although he holds that week. The release also had the later Date header, and neither email says when its change was made.
2. **The manager is told "Nothing left to fill" while this week has no doctor.**
   - **Input.** On Monday 1 March, 1–7 Mar and 8–14 Mar are posted, and Ann holds the second. The manager releases the doctor of the first, and opens Weeks.
   - **Right answer.** "Next to fill: 1–7 Mar 2027", since the manager can still book a stand-in or call for cover, and it's the most urgent gap.
   - **What happened.** "1 of 2", "Nothing left to fill" and "0 open", and "Only open weeks" gave "There are no weeks like that just now". The week's own tile does say "No doctor", and it's counted once there's a call for it. If a later week is open, that one is named as the next to fill, which src/board.tests expects.

### For the owner to decide
These follow NOTES.md, but could hurt someone. I saw each of them.
- **A stand-in who is delayed past Thursday loses a popular week, or islanders are told that he's here.** This is the open question in NOTES.md. Bo stands in for the hard week 1–7 Mar from Thursday, and spends it on 5–11 Jul. Changing his day to Saturday is refused, though the ticket allows any day that's left, and on Thursday islanders read "There's a doctor on the island". It's accepted once the manager has released his July week.
- **One hard week can earn two popular ones,** though SPEC.md says that it supports only one. Bo is booked for the hard week 15–21 Mar from Tuesday, spends it on 8–14 Mar, and works that. He's delayed, so the manager does as the sheet advises, releasing the hard week and booking it again from Friday. He can come on Thursday after all, and once his day is changed he spends the same week on 5–11 Jul. Any doctor can do likewise by reserving again a hard week that a manager released after its popular week began.
- **A stand-in isn't told that a new first day has cost them an unlocked choice.** Bo's spare hard week is changed from Thursday to Friday. His email gives only the two days. His calendar explains it, but only until that week ends.
- **The warning for disabling a doctor leaves out the present week.** Bo stands in from Thursday, and on Monday the manager disables him, warned only that "They won't be able to sign in". On Thursday islanders are told that there's a doctor. You've settled that he keeps the week, but nothing reminds the manager to release it.
- **Any doctor can read the cottage's notes at any time,** which may say where the keys are. In March 2027 Ann reserved a week in January 2030, and got them at once.

## 9 January 2027, second review, of 51ea99c
The code is the same as above, so I looked where that review didn't.
- **On the built server:** upgrading the first release's data with a letter still queued, going back a release, each data file cut short or removed, changes to ADMIN_EMAIL and the mail settings, and calls for cover with 12 of 30 doctors' addresses failing.
- **In Chromium, with 132 doctors and 120 weeks:** People, History and Post weeks on a phone, dark mode, Back after signing out, a session that ends under an open sheet or warning, and printing while signed in or after that.
- **In scenes:** odd addresses and an expired invitation, two managers editing or posting at once, reloads, Back and double clicks in half-filled forms, and whether letters are still tried hourly after ten hours.

I couldn't try `out/backup`, which this copy of Stet lacks.

### Bugs
I found no new one, but **bug 1 above doesn't need an outage.** One deferred letter is enough.
- **Input.** On the built server, the manager books Bo for 11–17 Jan from Tuesday 12 January. The relay answers that letter once with "451 try again later", and takes everything afterwards. A minute later, the manager changes his first day to Thursday 14 January.
- **Right answer.** Bo can tell from his mail that his first day is Thursday.
- **What happened.** He got "It's now Thursday 14 January 2027" at once. His last email came four minutes later, with the later Date header, and said that he's booked "from Tuesday 12 January 2027".

### For the owner to decide
These break no rule, but could hurt someone. I saw each of them, and left out those that your tickets have settled.
- **A doctor who falls ill late in a hard week loses their popular one.** Ann works the hard week 15–21 Mar from Monday to Friday, paired with 5–11 Jul. To book Bo from Saturday, the manager has to release her. That takes July too, as the manager is warned, and leaves her with no week worked or unlocked. A stand-in earns a popular week with four days.
- **The manager isn't told when mail doesn't get through.** With the relay refusing every address, the sheet said "The stand-in keeps the week and is emailed", and changing Bo's first day was accepted. Three hours later he had no email, and only the server's log said so. An invitation was "on its way", but was dropped after one refusal, and People still said "Invited". With no mail settings, a call for cover is accepted and nobody is emailed.
- **A withdrawn week comes back with the next run that's posted.** The manager notes "Cottage roof is off" on 15–21 Mar, and withdraws it. Post weeks then starts at 15 March, and lists it above April's weeks with nothing to say that it was withdrawn. "Post 26 weeks" put it back with no note, and Ann reserved it. The form starts at the first later week that isn't posted, though NOTES.md says next Monday.
- **A doctor isn't told of a new note on their week.** The manager added "No cottage this week" to Ann's 15–21 Mar. She got no email, and the history got no entry, so she only learns of it if she looks again.
- **The warnings for disabling someone, or making them a manager, give no address.** After Bo changed his name to Ann, they read "Disable Ann?" and "Make Ann a manager?". The row behind has the address, as the warning for releasing a week does.
