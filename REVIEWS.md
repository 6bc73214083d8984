# Reviews

## 9 January 2027, of b3e0edc
I ran the built server with a local mail relay and 157 posted weeks. I tried visitors and doctors on the managers' calls, odd and longest names and notes, dates and weeks out of range, 5,000 random steps by five people at once, two managers demoting each other, a kill and restart, a relay outage and a dead address. In scenes I tried sheets and warnings that were out of date, a hidden tab, a page left open through an outage, changes of role, and the gaps that NOTES.md names. I looked at pictures of the calendar, a sheet and My weeks on a phone, and the printed page. No week was lost or held twice, and no name leaked.

### Bugs
1. **After a relay outage, a stand-in's latest email can say the opposite of what's true.**
   - **Input.** Bo is booked for 8–14 Mar from 9 March, and has had that email. The relay goes down. The manager changes his first day to 10 March, and 20 minutes later changes it back to 9 March. A minute after that, the relay comes back.
   - **Right answer.** Bo can tell from his mail that his first day is 9 March, since that mail is how he learns which day to come.
   - **What happened.** He got "It's now Tuesday 9 March 2027, instead of Wednesday 10 March 2027" first. His last email came 14 minutes later, and said "It's now Wednesday 10 March 2027, instead of Tuesday 9 March 2027". So he'd come on Wednesday, while islanders are told on Tuesday that he's here.
   - **It also happens with a release.** On the built server, with the relay down for 75 seconds, I released Bo, and 70 seconds later booked him again for the same week. He got "has booked you" first, and 50 seconds later "has released you from 11–17 Jan 2027", although he holds that week. The release also had the later Date header, and neither email says when its change was made.
2. **The manager is told "Nothing left to fill" while this week has no doctor.**
   - **Input.** On Monday 1 March, 1–7 Mar and 8–14 Mar are posted, and Ann holds the second. The manager releases the doctor of the first, and opens Weeks.
   - **Right answer.** "Next to fill: 1–7 Mar 2027", since the manager can still book a stand-in or call for cover, and it's the most urgent gap.
   - **What happened.** "1 of 2", "Nothing left to fill" and "0 open", and "Only open weeks" gave "There are no weeks like that just now". The week's own tile does say "No doctor", and it's counted once there's a call for it. If a later week is open, that one is named as the next to fill, which src/board.tests expects.

### For the owner to decide
These follow NOTES.md, but could hurt someone. I saw each of them.
- **A stand-in who is delayed past Thursday loses a popular week, or islanders are told that he's here.** This is the open question in NOTES.md. Bo stands in for the hard week 1–7 Mar from Thursday, and spends it on 5–11 Jul. Changing his day to Saturday is refused, though the ticket allows any day that's left, and on Thursday islanders read "There's a doctor on the island". It's accepted once the manager has released his July week.
- **One hard week can earn two popular ones,** though SPEC.md says that it supports only one. Bo is booked for the hard week 15–21 Mar from Tuesday, spends it on 8–14 Mar, and works that. He's delayed, so the manager does as the sheet advises, releasing the hard week and booking it again from Friday. He can come on Thursday after all, and once his day is changed he spends the same week on 5–11 Jul. Any doctor can do likewise by reserving again a hard week that a manager released after its popular week began.
- **A stand-in isn't told that a new first day has cost them an unlocked choice.** Bo's spare hard week is changed from Thursday to Friday. His email gives only the two days. His calendar explains it, but only until that week ends.
- **The warning for disabling a doctor leaves out the present week.** Bo stands in from Thursday, and on Monday the manager disables him, warned only that "They won't be able to sign in". On Thursday islanders are told that there's a doctor. You've settled that he keeps the week, but nothing reminds the manager to release it.
- **Any doctor can read the cottage's notes at any time,** which may say where the keys are. In March 2027 Ann reserved a week in January 2030, and got them at once.
