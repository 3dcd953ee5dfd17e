# Notes

## Open questions
None.

## Rules that always hold
What the book says:
- A parent's ages for a child are their exception for that child, or else their general ages. An exception never changes another child's answer.
- A child is allowed something exactly when they've reached both parents' ages for them, going by the saved birthday and the date where the family lives. "Never" is later than any age.
- A question that either parent hasn't answered is "Ask first" for every child, even if the other said never.
- Nothing is allowed alone before it's allowed with an adult.
- No open tab gives a child a wrong "Yes" without saying that it's out of date, within the limits in README.md.

Answers and questions:
- Only a parent answers, and nobody else can change that answer or its exceptions, except in two ways. Rewording the question clears both answers, and removing a child removes every exception and reminder for them.
- An answer has one exception at most for each child, and only for a child who is in the book.
- An exception that's cleared, by a rewording or by taking the answer back, leaves its parent a reminder. The question stays at "Ask first" until they've made a new exception for that child or said that none is needed, unless they leave or the child is removed.
- Right after "Same as Tom" has saved, the parents' ages are the same, in general and for every child. It never changes Tom's answer, replaces one that Ann has given, or gets round a reminder of hers.
- Any member may add a question, reword it, put it away and bring it back. While it's put away it can't be answered or reworded, and it loses nothing unless a parent leaves or a child is removed.

The family:
- With STARTERS set, only a listed address starts a book, and only one that's listed or has a waiting invitation gets an account.
- Nobody joins a family without a parent's invitation to their own email address, which works once.
- Nobody can remove a parent but that parent. Their answers, exceptions, reminders, cleared notes and invitations go with them, and their leaving ends every proposal.
- Only a parent adds, edits or removes a child, removes a nanny or changes the family's settings.
- While a book has two parents, nothing that one does alone to the children allows a child anything sooner. Removing a child, or a later birthday under the same name, applies at once. Any other change is a proposal, and every answer goes by the old details until the other parent agrees.
- Nobody agrees to their own proposal, or to details that they weren't shown.
- A child has one proposal at most. A newer one replaces it, and a change that applies at once ends it.
- Every change to a child is in the history, and so is each step of a proposal, with the names and dates. Nobody edits the history, which lasts as long as the book.

Who may see what:
- Nobody outside a family sees or changes anything in its book. Someone who is invited sees only the family's name and who invited them.
- Nobody learns whether an address is listed in STARTERS, or has been invited, by trying to join without its mailed code.
- A nanny is shown what the parents' answers come to. Apart from the name on a note, nothing tells her who gave an age or made an exception, and one that changes nothing and has no note is invisible to her.
- Only the parents see the proposals and the history. The history never says what age anyone gave, or who has an exception.
- A parent sees the other's answer, with its exceptions, only once they've given their own.
- Only its parent sees a reminder, which names the child and has no ages or note, or a note that a rewording has cleared.

## Other rules
Accounts and families:
- Whoever starts a book is its first parent, and a book has places for exactly two. The only parent can't leave, but can delete the book, which neither of two can. One account can be in several families.
- STARTERS that's set but empty lists nobody. An account that isn't listed isn't offered the form that starts a book.
- An address that can't be invited, such as one with an é, is refused an account before any code is mailed.
- An invitation doesn't expire, but can be declined or withdrawn. One person can send 20 in a day.

Children:
- Ages go in half years, from birth to 18. A child reaches one on their birthday's day of the month, or on the 1st of the next if that month is too short. So a child born on 29 February turns six on 1 March.
- A birthday can't be in the future, or make a child over 18. No two children in a family have the same name, which is compared as a question is.
- With one parent in the book, changes to the children apply at once. A parent who joins takes the children as they are.
- A proposal doesn't hold a name, but proposing a new child replaces any proposal for a new child of that name. Saving a child's details unchanged leaves their proposal open.
- Agreeing is refused if the proposal was replaced after it was read, even by the same details, or if its name or its new birthday would now be refused.
- Exceptions and reminders follow a child through a new name or birthday. The confirmation for removing a child says that they'll go, whether or not there are any, and the proposal for a new child says that they start with no exceptions.

Questions:
- A book can't have the same question twice, whatever its capitals, spaces, invisible characters, curly quotation marks, or closing question mark or full stop. Accents count.
- Changing only a question's topic, or the spaces between its words, isn't rewording it. Any other change is, even of one letter.
- A rewording clears any ages that a parent had chosen and not yet saved, and an answer to the old words is refused.
- A question that's put away is left out of every list but "Put away".

Answering:
- An answer's general ages and its exceptions are saved in one step, and the history records a change of exceptions as a change of answer.
- An answer, and each of its exceptions, may have a note. The nanny sees it, with its parent's name, once both have answered. An exception's note follows the general ones, and is only shown for its child.
- A parent can take back their own answer, which keeps no note.
- A reminder outlasts further rewordings, and ends when its parent's answer is saved. "Needs no exception" is never ticked already. Removing an exception from your own answer leaves no reminder.
- When a rewording clears an answer that has a general note, its parent's form shows that note, and "Use this note again" puts it in the note field, in place of anything there. It outlasts further rewordings, and goes when they next save an answer, with it or without. An exception's note isn't kept.
- A parent is asked first when a save would make one of their general ages later, and leave an exception's ages unchanged, with that age earlier than the new one. They're told each such child, oldest first, and the ages that the child keeps. Cancel saves nothing, and keeps the typing.
- "Same as Tom" is offered, on To answer and on the question's page, where only he has answered. If Ann has a reminder there, her form says why it isn't, even if he has an exception for that child.
  - One press saves his general ages and exceptions as they stand then, without his notes, and drops her typing. A notice gives her the general ages, and names each child who has an exception. It's then her own answer, and the history says only that she answered.
  - A press is refused, with the reason and with her typing kept, if the question has been reworded or put away, she has an answer or a reminder by then, or he has left or has no answer now. Whoever takes his place isn't taken for him, even with the same name.

The screens:
- Today opens on the child whom it last showed in that tab, or else on the oldest, and stays with them until another is picked. If they're removed, it says so and shows nobody's answers.
- Today's search ignores accents, and all that's ignored when two questions are compared, so it finds any question in use that couldn't be added again. A search for just "?" shows everything.
- Every sheet of a printed Today has the child's name and the date, and each question has its answer beside it and its notes under it. The answers begin on sheet 1, and no sheet is blank. It has two columns, or one if any question is very long with its notes.
- A child's answer is marked "Just for Mia", and the list of questions says "Different for Mia", exactly when the ages that apply to her aren't the general ones, even if today's answer is the same.
- On a question's page, a child who has other ages is left off the general chart, and has a section with their own chart and notes. Any other child's notes follow the general ones, with their name. A child's marker never touches a band's icon.
- Parents differ when either of their ages does, in general or for a child who has an exception, whatever their notes say. A question counts once, and those that matter to a child today come first.
- Agreeing with the other parent's general ages keeps your exceptions, and its confirmation names any child who keeps earlier ages. Agreeing about a child makes the other's ages for them your exception, even if those are your general ages too. Your notes are kept.
- Coming up looks six months ahead unless another span is chosen, and the nanny sees it too.
- A page that can't be brought up to date says so at its top until it has caught up, and that can't be dismissed.
