import editing { Draft }
import ../units { Thousandths }

// A field for a number with three decimal places. It sends none if what's entered isn't one, and
// goes back to showing `number` unless that changes. If it has a `fallback`, it may be cleared.
pub view DecimalInput(
  label: Str,
  number: Thousandths?,
  fallback: Thousandths? = none,
  on.enter: Thousandths?,
  on.clear,
) {
  // Without a draft, Stet would refuse such text itself, and not say what's allowed.
  var typed = Draft.of(number)

  live is_blank = @typed.text().is_blank()

  task follow_number {
    restart on number

    @typed.set(number)
  }

  // A press on the table may take the field away, and it would then get no on.change.
  task enter_before_a_press {
    run while if number is none { not @is_blank } else { @typed.value() != number }

    await Window.wait_for_press_outside("input:focus")
    enter()
  }

  fn enter() {
    if @is_blank and fallback is not none { on.clear() } else { on.enter(@typed.value()) }
    @typed.set(number)
  }

  <input
    aria-label={label}
    inputmode="decimal"
    placeholder={fallback?.text()}
    value={edit @typed}
    on.change={enter()}
  />
}
