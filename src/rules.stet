// The rules about saved data. They run after every change, whichever mutation, job or sign-up made
// it, and if one is broken, nothing is saved. state.tests breaks each of them on purpose.
part of state

pub State is saved_state.Stored {
  keeps_members = true
  keeps_jobs = true
  staff_role = Role.staff.rank()  // The lowest rank for an export that takes `Staff`.

  fn rules(before: State, after: State, edit tx: Tx) {
    // A new table won't compile until it's listed here.
    State { profiles, contacts } = after
    is_staff = tx.role >= Role.staff.rank()

    only_own_profile = profiles.all_changes(before.profiles, (id, _, _) => id == tx.user_id)
    tx.guard_rule("only staff can set someone else's name", only_own_profile or is_staff)

    only_own_contacts = contacts.all_changes(before.contacts, ((one, other), _, _) => {
      one == tx.user_id or other == tx.user_id
    })

    tx.guard_rule("nobody changes who two other people know", only_own_contacts)
  }
}
