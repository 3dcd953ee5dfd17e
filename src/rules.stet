// The rules that every change has to keep, whichever mutation, job or sign-up makes it. If one is
// broken, nothing is saved. Each is tested in state.tests.
part of state

pub State is saved_state.Stored {
  keeps_members = true
  keeps_jobs = true

  // `stet prove` shows that no mutation can break a rule that has a `proved require`.
  fn rules(before: State, after: State, edit tx: saved_state.Tx) {
    State { people, families } = after
    user_id = copy tx.user_id

    only_own_details = people.all_changes(before.people, (id, _, _) => id == user_id)
    kept_details = tx.keeps_rule("nobody sets another's name or address", only_own_details)
    proved require kept_details

    started_alone = families.all_changes(before.families, (_, was, now) => {
      was is not none or (now is some(family) and family.has_only(user_id))
    })

    kept_start = tx.keeps_rule("a new family has only the parent who started it", started_alone)
    proved require kept_start
  }
}

fn Family.has_only(self, parent_id: Str) -> Bool {
  @parents.first == parent_id and @parents.second is none and @nannies.is_empty()
}
