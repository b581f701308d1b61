import widgets/toasts
import ../units { Thousandths }

// A length that's typed in millimetres. All three numbers, and the one it sends, are micrometres.
pub view LengthField(label: Str, length: Int, least: Int, most: Int, on.enter: Int) {
  fn enter(typed: Thousandths) {
    if least <= typed.units <= most { return on.enter(typed.units) }
    range = "{Thousandths.units(least)} to {Thousandths.units(most)} mm"
    toasts.show("{label} has to be from {range}.", kind: :warning)
  }

  <label>
    {label}
    <span class="input length">
      <input
        aria-label={label}
        inputmode="decimal"
        value={Thousandths.units(length)}
        on.change={enter(value)}
      />
      <span>"mm"</span>
    </span>
  </label>
}
