// The rules about saved data. They run after every change, whichever mutation, job or sign-up made
// it, and if one is broken, nothing is saved. state.tests breaks each of them on purpose.
part of state

pub State is saved_state.Stored {
  keeps_members = true
  keeps_jobs = true
  staff_role = Role.staff.rank()  // The lowest rank for an export that takes `Staff`.

  fn rules(before: State, after: State, edit tx: Tx) {
    // A new table won't compile until it's listed here.
    State { profiles, contacts, requests, offers: _ } = after
    is_staff = tx.role >= Role.staff.rank()

    only_own_profile = profiles.all_changes(before.profiles, (id, _, _) => id == tx.user_id)
    tx.guard_rule("only staff can set someone else's name", only_own_profile or is_staff)

    my_email = before.profiles.get(tx.user_id)?.email
    only_own_requests = requests.all_changes(before.requests, ((asker, asked), _, request) => {
      asker == tx.user_id or (request is none and some(copy asked) == my_email)
    })

    tx.guard_rule("nobody asks or answers in another's name", only_own_requests)

    both_agreed = contacts.all_changes(before.contacts, ((one, other), _, since) => {
      them = if one == tx.user_id { other } else { one }
      was_asked = my_email is some(email) and before.requests.has((them, email))
      (one == tx.user_id or other == tx.user_id) and (since is none or was_asked)
    })

    tx.guard_rule("two people become contacts only when both have agreed", both_agreed)
  }

  fn invariants(before: State, after: State, edit checks: saved_state.Checks) {
    is_mutual = after.contacts.all_changes(before.contacts, ((one, other), _, _) => {
      after.contacts.has((one, other)) == after.contacts.has((other, one))
    })

    checks.guard_rule("your contacts have you as a contact", is_mutual)
  }
}
