// A button that changes the plan as its answer suggests. pressing.stet tells how a press goes.
import ../offer { Offer }
import ../pressing

pub view OfferButton(offer: Offer, children: view(), ...button) {
  <button disabled={not pressing.can_accept} on.click={pressing.accept(offer)} ...>
    children()
  </button>
}
