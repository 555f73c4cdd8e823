// A case as it's saved.
import server/store
import ../share/setup { Setup }

pub data Case { clerk_id: Text, setup: Setup, created_at: Moment }
  where not setup.panel.has(clerk_id)

pub fn Case.is_shown_to(self, user_id: Str) -> Bool { @clerk_id == user_id }

pub data CaseIndexes { person: store.Index<Text> }

pub CaseIndexes is store.Indexes<Text, Case> {
  fn add_keys(edit self, _id: Text, case: Case) { @person.add(case.clerk_id) }
}
