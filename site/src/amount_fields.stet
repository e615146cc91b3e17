// Fields for amounts, which show the decimal mark of the page's language.
//
// Stet reads either mark, but writes a saved amount with a dot: when a form opens, after a save,
// and when someone else changes it. These respell just that, so they leave typing alone, and the
// form doesn't take it for an edit.
import editing { Draft }
import locale
import ../../share/survey { Amount }
import ./parts { Field }

fn with_local_mark(amount: Amount) -> Text { "{amount}".replace(".", locale.decimal_mark()) }

pub fn respell(edit draft: Draft<Amount>, saved: Amount) {
  if draft.text() == "{saved}" {
    editing.enter(edit draft, "{saved}", shown: with_local_mark(saved))
  }
}

pub view AmountField(label: Str, saved: Amount, edit draft: Draft<Amount>) {
  task keep_local_mark {
    restart on saved, @draft.text()

    respell(edit @draft, saved)
  }

  <Field label={label} inputmode="decimal" value={edit @draft} required/>
}

// A draft's type can't be generic, so an amount that may be blank needs a view of its own.
pub view OptionalAmountField(label: Str, hint: Str, saved: Amount?, edit draft: Draft<Amount?>) {
  task keep_local_mark {
    restart on saved, @draft.text()

    await next_draw()  // A form fills in its draft again as it appears.
    if saved is some(amount) and @draft.text() == "{amount}" {
      editing.enter(edit @draft, "{amount}", shown: with_local_mark(amount))
    }
  }

  <Field label={label} hint={hint} inputmode="decimal" value={edit @draft}/>
}
