import widgets/toasts
import ../quantity { Quantity }

// Text that can't be used is turned down and the field goes back, so the fields always show the
// numbers that the results come from. `on.empty` is only for a quantity that may be empty.
pub view NumberField(
  label: Str,
  quantity: Quantity,
  number: Int?,
  on.change: Int,
  on.empty,
  ...input,
) {
  live written = number.map(it => quantity.write(it))

  fn enter(typed: Str) {
    if quantity.may_be_empty and typed.is_blank() { return on.empty() }
    if quantity.read(typed) is some(entered) { return on.change(entered) }
    kept = @written else "empty"
    toasts.show("{label} is still {kept}. It has to be {quantity.requirement()}.", kind: :error)
  }

  <input
    class="number"
    aria-label={label}
    inputmode={if quantity.is_whole { "numeric" } else { "decimal" }}
    autocomplete="off"
    value={@written else ""}
    on.change={enter(value)}
    ...
  />
}
