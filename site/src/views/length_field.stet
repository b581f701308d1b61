import widgets/toasts
import ../units { Thousandths }
import ./decimal_input { DecimalInput }

// A length that's typed in millimetres. All three numbers, and the one it sends, are micrometres.
// If it has a `fallback`, it may be cleared, and then shows that faintly.
pub view LengthField(
  label: Str,
  length: Int?,
  least: Int,
  most: Int,
  fallback: Int? = none,
  on.enter: Int,
  on.clear,
) {
  fn enter(typed: Thousandths?) {
    if typed is some(number) and least <= number.units <= most { return on.enter(number.units) }
    range = "from {Thousandths.units(least)} to {Thousandths.units(most)} mm"
    allowed = if typed is none {
      "a number {range}, with three decimal places at most"
    } else {
      range
    }

    toasts.show("{label} has to be {allowed}.", kind: :warning)
  }

  <label>
    {label}
    <span class="input length">
      <DecimalInput
        label={label}
        number={length.map(it => Thousandths.units(it))}
        fallback={fallback.map(it => Thousandths.units(it))}
        on.enter={enter(value)}
        on.clear={on.clear()}
      />
      <span>"mm"</span>
    </span>
  </label>
}
