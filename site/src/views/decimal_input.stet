import editing { Draft }
import ../units { Thousandths }

// A field for a number with three decimal places. It sends none if what's entered isn't one, and
// goes back to showing `number` unless that changes.
pub view DecimalInput(label: Str, number: Thousandths, on.enter: Thousandths?) {
  // Without a draft, Stet would refuse such text itself, and not say what's allowed.
  var typed = Draft.of(number)

  task follow_number {
    restart on number

    @typed.set(number)
  }

  // A press on the table may take the field away, and it would then get no on.change.
  task enter_before_a_press {
    run while @typed.value() != number

    await Window.wait_for_press_outside("input:focus")
    enter()
  }

  fn enter() {
    on.enter(@typed.value())
    @typed.set(number)
  }

  <input aria-label={label} inputmode="decimal" value={edit @typed} on.change={enter()}/>
}
