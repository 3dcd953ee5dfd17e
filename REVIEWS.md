# Reviews

## 9 January 2027, at ee5ffa2
**I found no bug.**

### What I tried
- **The built server,** with 600 questions, random answers and exceptions, and six children, born on days such as 29 February and 31 August. After a kill and a restart, all 3,600 of Today's answers and two years of Coming up matched a separate calculation.
- **Other callers:** a stranger, a visitor, another family's ids and history cursor, a repeated call, and two presses of "Same as Tom" at once with Ann's own save. Also STARTERS, odd names, addresses and time zones, and a mail relay that refuses or defers some addresses.
- **That book in Chromium.** The slowest screen was To answer, at 1.3 seconds for 283 questions. A double click on "Same as Tom" answered one question only.
- **Scenes** with unsaved typing or an open confirmation, while the question was reworded or put away, a child was removed, or the answer was changed on another device. Also reloading, Back, a lost reply, a hidden or offline tab, and midnight in Kathmandu.

### For the owner to decide
Each of these keeps the written rules, but could hurt someone. In the first three, both parents allow peanut butter from 1 with an adult and from 3 alone, and Ann has an exception for Mia, who is 6: never, "Allergic".
1. **Removing a child and adding her again loses her allergy.** Tom removes Mia by himself, and proposes her again. Ann agrees, and Mia has "Yes, even alone" at once, with nobody answering again. The confirmation and the proposal warn of exceptions in general, but neither says that Mia had one. Should a child who is added again start at "Ask first"?
2. **A question that's nearly the same has no exception and no reminder.** Nia puts "Eat peanut butter" away, and adds "Eat peanut butter!". Tom answers 1 and 3, Ann presses "Same as Tom", and Mia has "Yes, even alone". A rewording would have stopped that press. Should a parent be shown their other exceptions when they answer?
3. **A parent who leaves and comes back has no reminder either.** Ann leaves, joins again and presses "Same as Tom", and Mia has "Yes, even alone". Leaving does warn that her exceptions will be deleted.
4. **A parent who was invited by mistake stays for good.** Once the owner of a mistyped address has joined, Ann can neither remove them nor delete the book, which has the children's names and birthdays. Should she have to confirm who joined?
5. **One parent can bring a birthday forward by changing the time zone.** On the evening before Mia turned 6 in Los Angeles, Ann set the zone to UTC, and "Not yet" became "Yes, even alone". It gains two days at most.
6. **Hidden ages can be found out.** Ann presses "Same as Tom", reads his ages and his note, and takes her answer back, which the history shows. A nanny who sees "Waiting for Ann", and then a later age than before, knows that it's Ann's.
7. **"Same as Tom" isn't offered to a parent who has a reminder,** though the ticket makes no such exception. That's the open question in NOTES.md. I'd keep it as it is, given 2 and 3.
8. **Members have no quota,** as README.md says. A nanny added 600 questions in about a second and was never slowed. I didn't go on to fill the memory.

Two smaller things:
- Searching Today for "Ride a scooter?" says that nothing matches, though "Ride a scooter" is in the book, and counts as the same question.
- Changing a question's topic, or declining an invitation, leaves no line in the history.
