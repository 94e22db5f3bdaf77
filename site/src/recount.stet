import calls { CallError }
import widgets/dialog

// If a change of attendance was refused because it upsets a vote, asks whether to clear that vote.
// Any other refusal is passed on.
pub fn agrees_to_recount(refusal: CallError) -> Bool {
  if refusal.code != "needs_recount" { fail refusal }
  detail = "The votes recorded then would no longer add up, so you'll need to enter them again."
  await dialog.confirm(refusal.message, detail, accept: "Clear those votes")
}
