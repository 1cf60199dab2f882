// The stored data, and the rules that every change to it has to pass.
import server/saved_state { Tx }
import server/store
import ./language { Language }

// The localization manager's role. Writers have role 0.
pub const manager_role = 1

pub type Allowance = Int where 0 <= it <= 1_000_000_000

// `priority` lists the languages that go first when words run short.
pub data Plan { monthly_words: Allowance = 0, priority: List<Language> = [] }

pub type State { pub plan: Plan = Plan {} }
pub State is store.Tables

pub const database = saved_state.Database<State>.new()

pub State is saved_state.Stored {
  keeps_members = true

  fn rules(before: State, after: State, edit tx: Tx) {
    // A new table won't compile until it's listed here.
    State { plan } = after

    is_manager = tx.role >= manager_role
    tx.guard_rule("only the manager changes the plan", is_manager or plan == before.plan)
  }
}
