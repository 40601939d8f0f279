// Accounts for the tests that run the saved rules with no server.
import system { Disks, FakeDisk, FakeEnv, FakeLog }
import server/members { Members }
import server/rules
import server/saved_state
import server/store
import ./roles { Role }

pub type Account = working(Role) | disabled(Role) | invited(Role) | missing

// A store with no rules, so that any account can be made in it.
type Scratch { changes: Int = 0 }

Scratch is store.Tables

Scratch is saved_state.Stored {
  keeps_members = true

  fn rules(_before: Scratch, _after: Scratch, edit _tx: saved_state.Tx) {}
}

const scratch = saved_state.Database<Scratch>.new()

// Returns a set of members that has just this account, and its id.
pub fn with_account(account: Account) -> (Members, Text) {
  with Fs, Disk = FakeDisk.new(), Env = FakeEnv.new(), Log = FakeLog.new() {
    with saved_state.Store = scratch.open_in("data") {
      :working(role) | :disabled(role) | :invited(role) =
        account else return (copy scratch.members().value, "nobody")
      password = if account is :invited(_) {
        members.no_password()
      } else {
        members.hash_password("a-long-password", scratch)
      }

      id = scratch.change(rules.no_caller(), (_, tx) => {
        added = copy members.add_account(edit tx, "ann", password, scratch).id
        members.set_role(edit tx, added, role.rank(), members.allowed_by_app(), scratch)
        if account is :disabled(_) {
          members.disable(edit tx, added, members.allowed_by_app(), scratch)
        }

        added
      })

      (copy scratch.members().value, id)
    }
  }
}
