// The rules that every change has to keep, whichever mutation, job or sign-up makes it. If one is
// broken, nothing is saved. `stet prove` shows that no mutation can break a rule that has a
// `proved require`, and state.tests shows that each rule refuses what it should.
//
// This file lists them all, under the name of the file in rules/ that has their code.
// rules/proofs.stet has only what the prover needs.
part of state

// Gives what's in a private row. The claim in main.stet stops anything but the rules from calling
// this.
fn opened<T: Copy>(row: Private<T>?) -> T? {
  stored = try row
  stored.read(private_rows.read_as(stored.owner))
}

// These two are for rules and claims. The code that they check asks access.stet instead.
pub fn State.has_member(self, family_id: Str, user_id: Str) -> Bool {
  claim result == (@families.row(family_id) is some(saved) and saved.has_member(user_id))

  @families.get(family_id) is some(family) and family.has_member(user_id)
}

pub fn State.has_parent(self, family_id: Str, user_id: Str) -> Bool {
  claim result == (@families.row(family_id) is some(saved) and saved.has_parent(user_id))

  @families.get(family_id) is some(family) and family.has_parent(user_id)
}

pub State is saved_state.Stored {
  keeps_members = true
  keeps_jobs = true

  fn rules(before: State, after: State, edit tx: saved_state.Tx) {
    // A new table won't compile until it's listed here. Give it a rule.
    State {
      people: _,
      mail_counts: _,
      families: _,
      invitations: _,
      children: _,
      questions: _,
      history: _,
      proposals: _,
    } = after

    user_id = copy tx.user_id

    // ## rules/membership.stet

    kept_people = tx.keeps_rule(
      "a name and an address are only set by joining",
      only_joins(before, after, user_id),
    )
    proved require kept_people

    kept_invitations = tx.keeps_rule(
      "only a parent invites, and only a parent or the invitee ends it",
      parents_invite(before, after, user_id),
    )
    proved require kept_invitations

    kept_joining = tx.keeps_rule(
      "nobody joins a family without an invitation",
      newcomers_were_invited(before, after, user_id),
    )
    proved require kept_joining

    kept_spending =
      tx.keeps_rule("joining uses up the invitation", invitations_work_once(before, after, user_id))
    proved require kept_spending

    kept_senders =
      tx.keeps_rule("a parent's invitations go with them", invitations_leave_too(before, after))
    proved require kept_senders

    kept_parents = tx.keeps_rule(
      "nobody can remove a parent but that parent",
      parents_remove_themselves(before, after, user_id),
    )
    proved require kept_parents

    kept_nannies = tx.keeps_rule(
      "only a parent can remove a nanny",
      parents_remove_nannies(before, after, user_id),
    )
    proved require kept_nannies

    kept_settings = tx.keeps_rule(
      "only a parent changes the family's settings",
      parents_keep_settings(before, after, user_id),
    )
    proved require kept_settings

    // ## rules/children.stet

    kept_children = tx.keeps_rule(
      "only a parent changes the family's children",
      parents_keep_children(before, after, user_id),
    )
    proved require kept_children

    kept_both_parents = tx.keeps_rule(
      "one of two parents can only remove a child, make them younger or agree to the other's proposal",
      children_need_both_parents(before, after, user_id),
    )
    proved require kept_both_parents

    kept_proposers = tx.keeps_rule(
      "only a parent makes or ends a proposal, and makes it in their own name",
      parents_make_proposals(before, after, user_id),
    )
    proved require kept_proposers

    kept_current =
      tx.keeps_rule("a change to a child ends their proposal", changes_end_proposals(before, after))
    proved require kept_current

    kept_leaving =
      tx.keeps_rule("a parent's leaving ends every proposal", proposals_leave_too(before, after))
    proved require kept_leaving

    // ## rules/questions.stet

    kept_questions = tx.keeps_rule(
      "only the family changes its questions",
      members_keep_questions(before, after, user_id),
    )
    proved require kept_questions

    kept_answers = tx.keeps_rule(
      "neither parent can change the other's answer, and nor can anyone else",
      only_own_answers(before, after, user_id),
    )
    proved require kept_answers

    kept_rewording = tx.keeps_rule(
      "rewording a question clears both answers",
      rewording_clears_answers(before, after),
    )
    proved require kept_rewording

    kept_put_away = tx.keeps_rule(
      "a question that's put away keeps its words and its answers",
      put_away_questions_stay(before, after),
    )
    proved require kept_put_away

    kept_excepted = tx.keeps_rule(
      "an exception is only made for a child in the book",
      exceptions_are_for_children(before, after),
    )
    proved require kept_excepted

    kept_removal = tx.keeps_rule(
      "a child's exceptions and reminders go with them",
      exceptions_leave_with_children(before, after),
    )
    proved require kept_removal

    // ## rules/stakes.stet

    kept_reminders = tx.keeps_rule(
      "each cleared exception leaves a reminder, until its parent answers or leaves",
      reminders_are_cleared_exceptions(before, after),
    )
    proved require kept_reminders

    kept_notes = tx.keeps_rule(
      "a rewording keeps each general note for its parent, until they answer or leave",
      rewording_keeps_notes(before, after),
    )
    proved require kept_notes

    // That a newcomer's seat has no stakes follows from the invariant below.
    stakes_left = stakes_leave_too(before, after)
    tx.guard_rule("a parent's answers go with them", stakes_left)
    if not tx.skips_proof {
      proved require if before.empty_seats_have_no_stakes() { stakes_left }
    }

    // ## rules/history.stet

    kept_history = tx.keeps_rule(
      "nobody edits the history, or writes it in another's name",
      history_only_grows(before, after, user_id),
    )
    proved require kept_history

    kept_writers = tx.keeps_rule(
      "only the family writes in its history",
      members_write_history(before, after, user_id),
    )
    proved require kept_writers

    kept_record = tx.keeps_rule(
      "every change to a child is in the history",
      child_changes_are_recorded(before, after),
    )
    proved require kept_record
  }

  // A new release checks this on the saved rows, with an empty `before`. From then on, it's proved
  // that each change keeps it true. The proof takes `starts_well` as given, so keep its guard.
  fn invariants(before: State, after: State, edit checks: saved_state.Checks) {
    starts_well = before.questions.size() > 0 or after.all_stakes_have_parents()
    checks.guard_rule("an empty seat has no answers", starts_well)
    proved require if before.empty_seats_have_no_stakes() and starts_well and checks.have_passed() {
      after.empty_seats_have_no_stakes()
    }
  }
}
