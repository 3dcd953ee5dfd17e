# Notes

## Open questions
None.

## Rules that always hold
What the book says:
- A parent's ages for a child are their exception for that child, or else their general ages.
- When the parents differ, the later age applies. "Never" is later than any age.
- A question that either parent hasn't answered shows as "Ask first" for every child, even if the other said never.
- A child is allowed something exactly when they've reached both parents' ages for them, going by the saved birthday.
- An exception for one child never changes another child's answer.
- Today's answer goes by the child's birthday, and by the date where the family lives.
- Nothing is allowed alone before it's allowed with an adult.
- No open tab gives a child a wrong "Yes" without saying that it's out of date. README.md has the limits, under "Tabs that are left open".

Who may change what:
- With STARTERS set, a stranger can create neither an account nor a book. Only a listed address starts a book, and only one that's listed or has a waiting invitation gets an account.
- Only a parent answers, and neither parent can change the other's answer.
- Right after "Same as Tom" has saved, the parents' ages are the same, in general and for every child. It never changes Tom's answer, or replaces one that Ann has given.
- Only its parent can change or end an exception, short of a rewording or the child's removal.
- An answer has one exception at most for each child, and only for a child who is in the book.
- Rewording a question clears both answers, with their exceptions.
- An exception that's cleared, by a rewording or by taking the answer back, leaves its parent a reminder. That child stays at "Ask first" until that parent has decided about them again, or left.
- Nobody can remove a parent but that parent, whose answers, exceptions and reminders go with them. That holds even for one who was invited by mistake.
- Nobody joins a family without a parent's invitation to their own email address. It works once, and ends when its sender leaves.
- Only a parent adds, edits or removes a child, removes a nanny or changes the family's settings.
- While a book has two parents, nothing that one does alone to the children allows a child anything sooner. A later birthday under the same name applies at once, and so does removing a child. Any other change is a proposal, and every answer goes by the old details until the other parent agrees.
- Nobody agrees to their own proposal, or to details that they weren't shown.
- A child has one proposal at most. A newer one replaces it, a change that applies at once ends it, and a parent's leaving ends them all.
- Parents and nannies alike may add a question, reword it, put it away and bring it back.
- A question that's put away can't be answered or reworded. It keeps its answers, exceptions and reminders, unless their parent leaves or their child is removed.
- Every change to a child is in the history, and so is each step of a proposal, with the names and dates. Nobody edits the history, which lasts as long as the book.

Who may see what:
- Nobody outside a family sees or changes anything in its book. Someone who is invited sees only the family's name and who invited them.
- A nanny is shown what the parents' answers come to, and isn't shown who gave which age. Apart from notes, nothing tells her which parent made an exception, and one that changes nothing and has no note is invisible to her.
- Nobody learns whether an address is listed in STARTERS, or has been invited, by trying to join without its mailed code.
- A nanny sees no proposal.
- Only the parents read the history, which never says what age anyone gave, or who has an exception.
- A parent sees the other's answer, and its exceptions, only once they've given their own.
- Only its parent sees a reminder, which names the child and has no ages or note.
- A note that a rewording has cleared is shown only to its parent, and reaches nobody else until she saves it again.

## Other rules
- Nobody is in charge of the server. Whoever starts a book is its first parent. One account can be in several families.
- STARTERS that's set but empty lists nobody. An account that isn't listed, however old, isn't offered the form that starts a book. It keeps its books, and as a parent it can still invite.
- An address that can't be invited, such as one with an é, is refused an account before any code is mailed. An account that already has one still signs in.
- A book has places for exactly two parents. Until the second has joined, everything is "Ask first".
- Ages go in half years, from birth to 18.
- A child reaches an age on their birthday's day of the month. If that month is too short, it's the 1st of the next, so a child born on 29 February turns six on 1 March.
- A birthday can't be in the future, or make a child over 18. No two children in a family have the same name, which is compared as a question is.
- With one parent in the book, changes to the children apply at once. A parent who joins takes the children as they are.
- Agreeing is refused if the proposal was replaced after it was read, even by the same details, or if its name or its new birthday would now be refused.
- A proposal doesn't hold a name. But proposing a new child replaces any proposal for a new child of that name. Saving a child's details unchanged does nothing, and leaves their proposal open.
- Today opens on the child whom it last showed in that tab, or else on the oldest, and stays with them until another is picked. If they're removed, it says so and shows nobody's answers.
- Every sheet of a printed Today has the child's name and the date, and each question has its answer beside it and its notes under it. The answers begin on sheet 1, and no sheet is blank. It has two columns, or one if any question is very long with its notes.
- A page that can't be brought up to date says so at its top, until it has caught up. That can't be dismissed. A connection that dies with no sign may take 40 seconds to be noticed.
- "Coming up" looks six months ahead unless another span is chosen, and the nanny sees it too.
- Parents differ when either of their ages does, in general or for a child who has an exception, whatever their notes say. A question counts once. Differences that matter to a child today, going by each parent's ages for that child, come first.
- Agreeing with the other parent's general ages keeps your exceptions. Agreeing about a child makes the other's ages for them your exception, even if those are your general ages too. Your notes are kept.
- A parent who hasn't answered a question that the other has is offered "Same as Tom", with the other's name, on To answer and on the question's page. One press saves his general ages and his exceptions as they stand then, with none of his notes, and drops what she had typed in that form. It's then her own, ordinary answer, and the history says only that she answered.
- A parent who has a reminder of an exception on a question can't use "Same as Tom" on it, even if Tom has an exception for that child. The form says why.
- After "Same as Tom", a notice gives her the general ages and the name of each child who has an exception.
- "Same as Tom" is refused, with the reason, if the question has been reworded or put away, she has answered meanwhile, he has left or has no answer now, or she has a reminder on it. Whoever takes his place isn't taken for him, even with the same name. A refusal leaves her typing as it was.
- An answer may have a note for the nanny. She sees it, with its parent's name, once both have answered.
- An answer's general ages and its exceptions are saved in one step. The history records a change of exceptions as a change of answer.
- A parent is asked first when a save would make one of their two general ages later, and leave an exception's ages unchanged, with that age earlier than the new one. They're told each such child, and the ages that the child keeps. Cancel saves nothing, and keeps the typing. Agreeing with the other's general ages says the same in its confirmation. No exception changes by itself.
- An exception has two ages and an optional note, under the same limits as an answer. Its note is shown after the general ones, and only for its child.
- A child's answer is marked "Just for Mia", and the list of questions says "Different for Mia", exactly when the ages that apply to her differ from the general ones that apply. That's so even if today's answer is the same.
- A child who has other ages is left off the general age chart, and has their own. On a question's page, a child's notes go in their own section if they have one, and otherwise follow the general notes, with their name. A child's marker never touches a band's icon.
- When a rewording clears an answer that has a general note, its parent's form shows that note, and "Use this note again" puts it in the note field, in place of anything there. It outlasts further rewordings and a spell put away, and goes when she saves an answer, by either way, or leaves. It blocks nothing. An exception's note isn't kept.
- A parent can take back their own answer, which keeps no note.
- While a parent has reminders, their answer is refused unless it has an exception for each of those children, or says that none is needed. That's never preselected. Reminders outlast further rewordings, and end when the answer is saved. Removing an exception from your own answer leaves none.
- Exceptions and reminders follow a child through a new name or birthday. Removing the child removes them all, which the confirmation says whether or not there are any. A new child starts with none, which their proposal says.
- Changing only a question's topic, or the spaces between its words, isn't rewording it. Any other change is, even of one letter.
- An answer is refused if the question was reworded after the parent read it. Ages that they had chosen and not yet saved are cleared too.
- A book can't have the same question twice, whatever its capitals, spaces, invisible characters, curly quotation marks, or closing question mark or full stop. Accents count.
- Today's search ignores those differences too, and accents, so it finds any question in use that couldn't be added again. A search for just "?" shows everything.
- A question that's put away is left out of every list but "Put away".
- An invitation lasts until it's accepted, declined or withdrawn, or its sender leaves. One person can send 20 in a day.
- The only parent can't leave, but can delete the book. With two parents, neither can delete it.
