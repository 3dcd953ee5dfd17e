# Reviews

## 9 January 2027, at ee5ffa2
**I found no bug.**

### What I tried
- **The built server,** with 600 questions, random answers and exceptions, and six children, born on days such as 29 February and 31 August. After a kill and a restart, all 3,600 of Today's answers and two years of Coming up matched a separate calculation.
- **Other callers:** a stranger, a visitor, another family's ids and history cursor, a repeated call, and two presses of "Same as Tom" at once with Ann's own save. Also STARTERS, odd names, addresses and time zones, and a mail relay that refuses or defers some addresses.
- **That book in Chromium.** The slowest screen was To answer, at 1.3 seconds for 283 questions. A double click on "Same as Tom" answered one question only.
- **Scenes** with unsaved typing or an open confirmation, while the question was reworded or put away, a child was removed, or the answer was changed on another device. Also reloading, Back, a lost reply, a hidden or offline tab, and midnight in Kathmandu.

### For the owner to decide
Each of these keeps the written rules, but could hurt someone. In the first three, both parents allow peanut butter from 1 with an adult and from 3 alone, and Ann has an exception for Mia, who is 6: never, "Allergic".
1. **Removing a child and adding her again loses her allergy.** Tom removes Mia by himself, and proposes her again. Ann agrees, and Mia has "Yes, even alone" at once, with nobody answering again. The confirmation and the proposal warn of exceptions in general, but neither says that Mia had one. Should a child who is added again start at "Ask first"?
2. **A question that's nearly the same has no exception and no reminder.** Nia puts "Eat peanut butter" away, and adds "Eat peanut butter!". Tom answers 1 and 3, Ann presses "Same as Tom", and Mia has "Yes, even alone". A rewording would have stopped that press. Should a parent be shown their other exceptions when they answer?
3. **A parent who leaves and comes back has no reminder either.** Ann leaves, joins again and presses "Same as Tom", and Mia has "Yes, even alone". Leaving does warn that her exceptions will be deleted.
4. **A parent who was invited by mistake stays for good.** Once the owner of a mistyped address has joined, Ann can neither remove them nor delete the book, which has the children's names and birthdays. Should she have to confirm who joined?
5. **One parent can bring a birthday forward by changing the time zone.** On the evening before Mia turned 6 in Los Angeles, Ann set the zone to UTC, and "Not yet" became "Yes, even alone". It gains two days at most.
6. **Hidden ages can be found out.** Ann presses "Same as Tom", reads his ages and his note, and takes her answer back, which the history shows. A nanny who sees "Waiting for Ann", and then a later age than before, knows that it's Ann's.
7. **"Same as Tom" isn't offered to a parent who has a reminder,** though the ticket makes no such exception. That's the open question in NOTES.md. I'd keep it as it is, given 2 and 3.
8. **Members have no quota,** as README.md says. A nanny added 600 questions in about a second and was never slowed. I didn't go on to fill the memory.

Two smaller things:
- Searching Today for "Ride a scooter?" says that nothing matches, though "Ride a scooter" is in the book, and counts as the same question.
- Changing a question's topic, or declining an invitation, leaves no line in the history.

## 9 January 2027, a second review, at dd7c2a1
**I found two bugs.** I saw both in Chromium, against the built server.

### 1. After an upgrade, a tab that was left open says that an allergic child may eat peanut butter
- **Input:** Build f9e9697, the last release before exceptions, and start it. Mia is 6, and both parents answer "Eat peanut butter" with 1 and 3. Nia opens Today, and leaves the tab open. Stop the server, and start this release on the same data and port. Ann adds an exception for Mia: never and never, "Allergic". In her open tab, Nia presses the question.
- **The right answer** is "No" for Mia, or else a warning that the page is out of date. NOTES.md says that a child is allowed something exactly when they've reached both parents' ages for them, and that a page which can't be brought up to date says so.
- **What it did:** The question's page said "Mia · 6 years, Yes, even alone", with no note and no warning. It still did over two minutes later, after she had visited each of her screens. A reload put it right. That tab's Today did say "No", but without "Allergic", and its Questions gave the general ages as those "that apply to every child in the family".

It takes a tab that was loaded before the upgrade to exceptions, so a server that never ran an earlier release isn't affected. Nothing is lost: a parent's save from such a tab is refused as out of date.

### 2. Printing Today puts the child's name on one sheet, and the answers on another
- **Input:** Mia has 20 one-line questions under "Yes, even alone", and one under "No". Print Today on A4. A second sheet first appears at 19 such questions, or at 17 on Letter.
- **The right answer** is that the answers begin under "May Mia…" and the date, since they only hold for that child on that day.
- **What it did:** Sheet 1 had the heading and was otherwise blank. Sheet 2 had every answer, with no name or date, so it could be taken for her little brother's. Only the browser's own header names her there, if that's turned on. With 25 questions, a blank third sheet followed.

### What else I tried
- **Upgrades** from f9e9697 and 031dd73, which kept Today's answers and the history. Going back was refused, as README.md says.
- **The data folder,** with each file cut short, altered or missing, reached through a link, and opened by a second server. Five kills during saves by six callers lost nothing that had been confirmed, and left the history in order.
- **A shared device:** signing out and going Back, the other parent signing in over an open form, a password reset under an open tab, and nine tabs at once.
- **The page** over plain HTTP on a local name, before its script had loaded, in four other locales and time zones, and with bad addresses. Also double taps on Agree and Remove exception, and Back, a reload or a closed tab with an unsaved exception.
- **Odd input:** every kind of space as a whole question or name, every time zone that Chromium knows, and joining with an address that has an account.

I didn't try `stet release`, Docker or out/backup.

### For the owner to decide
These keep the written rules, and aren't in the list above.
1. **A rewording loses the parents' notes, with no reminder.** Ann's answer to "Ride a scooter" has the note "Helmet on, pavement only". Nia adds a "!", Tom answers again, and Ann presses "Same as Tom". Mia has "Yes, even alone" with no note, and Ann was never shown what she had written. Should a parent be reminded of a note, as of an exception?
2. **An exception that was made only for its note outlasts a general "Never".** Ann gives Mia the general ages, 1 and 3, so as to add the note "Gloves" to "Use the oven", and Tom presses "Same as Ann". Both later change their general ages to never. Leo has "No", but Mia keeps "Yes, even alone". The exception is in their forms, but nothing points out that it's now the looser one.
3. **Differences shows no notes.** Ann is offered "Agree with Tom about Mia" on peanut butter, and neither the card nor the confirmation has her "Allergic". Once she agrees, Mia has "Yes, even alone".
4. **A book that has filled the memory can't be deleted.** With STET_MEMORY=128M, a nanny reworded one question about 31,000 times in 21 seconds, and was then refused. Another family could still save. But her book's only remaining parent got "This site has no room to save that" on deleting it, even after a restart.

One smaller thing: if Ann changes an age without saving, and then takes her answer back, her form refuses to save and offers "Keep mine" or "Use theirs", though nobody else changed anything.

## Since then
Both bugs of the second review are mended, and so are its gaps 1 and 2, and the first review's search for "Ride a scooter?". The owner has settled the first review's gap 7 as it stands, and left the others as they are.
