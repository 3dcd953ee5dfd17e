# Notes

## Open questions
None.

## Rules that always hold
What the book says:
- When the parents differ, the later age applies. "Never" is later than any age.
- A question that either parent hasn't answered shows as "Ask first", even if the other said never.
- A child is never shown as allowed before both parents said that they would be, going by the saved birthday.
- Today's answer goes by the child's birthday, and by the date where the family lives.
- Nothing is allowed alone before it's allowed with an adult.

Who may change what:
- With STARTERS set, a stranger can create neither an account nor a book. Only a listed address starts a book, and only one that's listed or has a waiting invitation gets an account.
- Only a parent answers, and neither parent can change the other's answer.
- Rewording a question clears both answers.
- Nobody can remove a parent but that parent, whose answers go with them. That holds even for one who was invited by mistake.
- Nobody joins a family without a parent's invitation to their own email address. It works once, and ends when its sender leaves.
- Only a parent adds, edits or removes a child, removes a nanny or changes the family's settings.
- While a book has two parents, nothing that one does alone to the children allows a child anything sooner. A later birthday under the same name applies at once, and so does removing a child. Any other change is a proposal, and every answer goes by the old details until the other parent agrees.
- Nobody agrees to their own proposal, or to details that they weren't shown.
- A child has one proposal at most. A newer one replaces it, a change that applies at once ends it, and a parent's leaving ends them all.
- Parents and nannies alike may add a question, reword it, put it away and bring it back.
- A question that's put away can't be answered or reworded. It keeps its answers, unless their parent leaves.
- Every change to a child is in the history, and so is each step of a proposal, with the names and dates. Nobody edits the history, which lasts as long as the book.

Who may see what:
- Nobody outside a family sees or changes anything in its book. Someone who is invited sees only the family's name and who invited them.
- A nanny is shown what the parents' answers come to, and isn't shown who gave which age.
- Nobody learns whether an address is listed in STARTERS, or has been invited, by trying to join without its mailed code.
- A nanny sees no proposal.
- Only the parents read the history, which never says what age anyone gave.
- A parent sees the other's answer only once they've given their own.

## Other rules
- Nobody is in charge of the server. Whoever starts a book is its first parent. One account can be in several families.
- STARTERS that's set but empty lists nobody. An account that isn't listed, however old, isn't offered the form that starts a book. It keeps its books, and as a parent it can still invite.
- An address that can't be invited, such as one with an é, is refused an account before any code is mailed. An account that already has one still signs in.
- A book has places for exactly two parents. Until the second has joined, everything is "Ask first".
- Ages go in half years, from birth to 18.
- A child reaches an age on their birthday's day of the month. If that month is too short, it's the 1st of the next, so a child born on 29 February turns six on 1 March.
- A birthday can't be in the future, or make a child over 18. No two children in a family have the same name, which is compared as a question is.
- With one parent in the book, changes to the children apply at once. A parent who joins takes the children as they are.
- Agreeing is refused if the proposal was replaced after it was read, even by the same details, or if its name or its new birthday would now be refused.
- A proposal doesn't hold a name. But proposing a new child replaces any proposal for a new child of that name. Saving a child's details unchanged does nothing, and leaves their proposal open.
- Today opens on the child whom it last showed in that tab, or else on the oldest, and stays with them until another is picked. If they're removed, it says so and shows nobody's answers.
- A page that can't be brought up to date says so at its top, until it has caught up. That can't be dismissed. A connection that dies with no sign may take 40 seconds to be noticed.
- "Coming up" looks six months ahead unless another span is chosen, and the nanny sees it too.
- Parents differ when either of their ages does, whatever their notes say. Differences that matter to a child today come first.
- An answer may have a note for the nanny. She sees it, with its parent's name, once both have answered.
- A parent can take back their own answer.
- Changing only a question's topic, or the spaces between its words, isn't rewording it. Any other change is, even of one letter.
- An answer is refused if the question was reworded after the parent read it. Ages that they had chosen and not yet saved are cleared too.
- A book can't have the same question twice, whatever its capitals, spaces, invisible characters, curly quotation marks, or closing question mark or full stop. Accents count.
- A question that's put away is left out of every list but "Put away".
- An invitation lasts until it's accepted, declined or withdrawn, or its sender leaves. One person can send 20 in a day.
- The only parent can't leave, but can delete the book. With two parents, neither can delete it.
