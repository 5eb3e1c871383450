// A field for an amount or a percentage.
//
// Stet reads a number in her browser's language, but only from a field that's tied to a number, and
// such a field throws a percentage away. So she types in a text field, and a hidden one reads it.
import browser
import ../rules/entries { Number }
import ../rules/typed_amount { TypedAmount }

pub view AmountField(edit typed: TypedAmount, ...input) {
  var reader: HTMLInputElement? = none

  // Nothing but the reader may change this, or its text would be replaced.
  var number: Number? = none

  task read_the_text {
    restart on @typed.text, @reader is none

    field = @reader else return
    field.value = @typed.text
    _ = await field.dispatch_event(Event("input", bubbles: true))
    @typed.number = @number
    @typed.refusal = field.validation_message
  }

  <input value={edit @typed.text} .../>

  // This belongs to no form, so that its refusal of a percentage doesn't stop one.
  <input
    hidden
    form=""
    aria-label="Amount as read"
    value={edit @number}
    on.mount={@reader = element}
  />
}
