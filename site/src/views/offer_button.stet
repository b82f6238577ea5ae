// A button that changes the plan as its answer suggests.
import ../entry
import ../offer { Offer }
import ../results

// While a change is being worked out, the button belongs to the plan as it was before. The press
// that finished that change still counts.
pub view OfferButton(offer: Offer, children: view(), ...button) {
  <button
    disabled={results.progress is not none and not entry.is_being_left}
    on.click={results.accept(offer)}
    ...
  >
    children()
  </button>
}
