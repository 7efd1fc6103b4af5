// What a rancher is told when a press on their offer is refused.
import calls { CallError }
import ../../share/wording

// The page's own check for a change says the same as the server's.
pub fn reworded(error: CallError) -> CallError {
  if error.code == "changed_elsewhere" { calls.invalid(wording.out_of_date) } else { error }
}
