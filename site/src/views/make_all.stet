// The button that makes every card's first remedy.
import icons { Icon }
import widgets/toasts
import ../rules/cards { Offers }
import ../rules/causes { Cause }
import ../rules/play { Errand }
import ../rules/press { Press }
import ../state/workshop

pub view MakeAll(offers: Offers, causes: [Cause], errands: [Errand]) {
  live begun = Press(offers, causes)
  live chosen = @begun.finish(errands)

  if @chosen.is_empty() { return }

  batch = @chosen
  counted = batch.size.with_noun("remedy", "remedies")

  <button
    class="make-all"
    on.click={
      if workshop.revise(game => game = press.all_applied(batch, game)) {
        toasts.show("Made {counted}.", kind: :success)
      }
    }
  >
    <Icon name={icons.list_checks}/>"Make {counted}"
  </button>
}
