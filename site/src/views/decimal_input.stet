import editing { Draft }
import widgets/toasts
import ../entries { could_be_two_numbers, number_with_point }
import ../units { Thousandths }

// Stet gives a notice of its own for a field that could be two numbers, unless that's in a form.
// So the page draws this one once, and each DecimalInput belongs to it.
pub view DecimalForm() {
  <form id="decimals" novalidate hidden on.submit={}></form>
}

// A field for a number with three decimal places. It sends none if what's entered isn't one, but
// itself refuses what could be two. It goes back to showing `number` unless that changes. If it has
// a `fallback`, it may be cleared.
pub view DecimalInput(
  label: Str,
  number: Thousandths?,
  fallback: Thousandths? = none,
  on.enter: Thousandths?,
  on.clear,
) {
  // Without a draft, Stet would refuse such text itself, and not say what's allowed.
  var typed = Draft.of(number)

  live is_blank = @typed.text().is_blank()
  live entered = number_with_point(@typed.text()) else @typed.value()

  task follow_number {
    restart on number

    @typed.set(number)
  }

  // A press on the table may take the field away, and it would then get no on.change.
  task enter_before_a_press {
    run while if number is none { not @is_blank } else { @entered != number }

    await Window.wait_for_press_outside("input:focus")
    enter()
  }

  fn enter() {
    if @is_blank and fallback is not none {
      on.clear()
    } else if @entered is none and could_be_two_numbers(@typed.text()) {
      toasts.show(
        "{label} could be two numbers. Write it with a point for the decimal mark, and no comma.",
        kind: :warning,
      )
    } else {
      on.enter(@entered)
    }

    @typed.set(number)
  }

  <input
    aria-label={label}
    form="decimals"
    inputmode="decimal"
    placeholder={fallback?.text()}
    value={edit @typed}
    on.change={enter()}
  />
}
