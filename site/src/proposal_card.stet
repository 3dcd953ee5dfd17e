// A change to the children that waits for a parent to agree.
import calls
import ../../src/children { Details }
import ../../src/families { Book }
import ../../src/proposals { Proposal }
import ./wording

// A card stays while its child's proposal is replaced, so `decision` stops the next press.
pub view ProposalCard(book: Book, proposal: Proposal) {
  live name = proposal.was?.name else proposal.details.name
  live change = if proposal.was is none { "adding {@name}" } else { "a change for {@name}" }
  live decision = calls.deciding_on(proposal)

  <article class="card stack proposal">
    <h3>
      if proposal.is_mine { "You propose {@change}" } else { "{proposal.by} proposes {@change}" }
    </h3>
    <dl>
      <dt>"Now"</dt>
      <dd>
        if proposal.was is some(was) {
          <Described book={book} details={was}/>
        } else {
          "Not in the book"
        }
      </dd>
      <dt>"Proposed"</dt>
      <dd><Described book={book} details={proposal.details}/></dd>
    </dl>
    if proposal.was is none { <p>"{@name} will start with no exceptions."</p> }
    <div class="row">
      if proposal.is_mine {
        <button
          aria-label="Withdraw {@change}"
          on.click={await Server.proposals.drop(book.id, @decision.seen)}
        >
          "Withdraw"
        </button>
        <small>"Nothing changes until {book.other_parent} agrees."</small>
      } else {
        <button
          class="primary"
          aria-label="Agree to {@change}"
          on.click={await Server.proposals.agree(book.id, @decision.seen)}
        >
          "Agree"
        </button>
        <button
          aria-label="Decline {@change}"
          on.click={await Server.proposals.drop(book.id, @decision.seen)}
        >
          "Decline"
        </button>
      }
    </div>
  </article>
}

view Described(book: Book, details: Details) {
  <b>{details.name}</b>
  " · {wording.age_and_birthday(details.born, book.today)}"
}
