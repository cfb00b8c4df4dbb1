// A caseworker's Grant, which sends all that it rests on as that was on the screen.
import calls
import widgets/dialog
import widgets/toasts
import ../../src/awards
import ../../src/results { Offer }
import ./words { basis_lines, dollars }

pub view GrantButton(offer: Offer) {
  live decision = calls.deciding_on(offer)

  fn ask_and_grant() {
    help = dollars(offer.basis.estimate.help)
    detail = basis_lines(offer.basis).join(". ")
    if await dialog.confirm("Grant {help}?", detail: "{detail}.", accept: "Grant it") {
      await Server.awards.grant(@decision.seen)
      toasts.show("{help} is granted.", kind: :success)
    }
  }

  <button class="primary" on.click={await ask_and_grant()}>"Grant"</button>
}
