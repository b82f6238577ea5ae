import widgets/toasts
import ../quantity { Quantity }

// Text that can't be used is turned down and the field goes back, so the fields always show the
// numbers that the results come from.
pub view NumberField(label: Str, quantity: Quantity, number: Int, on.change: Int, ...input) {
  fn enter(typed: Str) {
    if quantity.read(typed) is some(entered) { return on.change(entered) }
    kept = quantity.write(number)
    toasts.show("{label} is still {kept}. It has to be {quantity.requirement()}.", kind: :error)
  }

  <input
    class="number"
    aria-label={label}
    inputmode={if quantity.is_whole { "numeric" } else { "decimal" }}
    autocomplete="off"
    value={quantity.write(number)}
    on.change={enter(value)}
    ...
  />
}

// The same for a number that can be left out, by emptying the field.
pub view OptionalNumberField(
  label: Str,
  quantity: Quantity,
  number: Int?,
  on.change: Int?,
  ...input,
) {
  live written = number.map(it => quantity.write(it))

  fn enter(typed: Str) {
    if typed.is_blank() { return on.change(none) }
    if quantity.read(typed) is some(entered) { return on.change(entered) }
    toasts.show(
      "{label} is still {@written else "empty"}. It has to be {quantity.requirement()}, or empty for none.",
      kind: :error,
    )
  }

  <input
    class="number"
    aria-label={label}
    inputmode={if quantity.is_whole { "numeric" } else { "decimal" }}
    autocomplete="off"
    value={@written else ""}
    on.change={enter(value)}
    ...
  />
}
