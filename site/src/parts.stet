// Small pieces that several screens use.
import locale
import messages
import ../../share/phones
import ../../share/survey { Reais }

table Say  | text: Literal? {
  save     | `Save`
  cancel   | `Cancel`
  no_phone | `No phone number`
}

Say is translated

// An input and its label. If what's typed is refused, Stet puts the reason after the label, inside
// the div.
pub view Field(label: Str, hint: Str = "", ...input) {
  <div class="field">
    <label>{label} <input .../></label>
    if not hint.is_empty() { <small class="muted">{hint}</small> }
  </div>
}

pub view SaveOrCancel(label: Text? = none, on.cancel) {
  <footer>
    <button type="button" on.click={on.cancel()}>{say(:cancel)}</button>
    <button class="primary">{label else say(:save)}</button>
  </footer>
}

pub view PhoneLink(phone: Str) {
  if phone.is_blank() {
    <span class="muted">{say(:no_phone)}</span>
  } else if phone.has('+') {
    <a href="tel:+{phones.digits(phone)}">{phone}</a>
  } else {
    <a href="tel:{phones.digits(phone)}">{phone}</a>
  }
}

// A figure in a table, after a bar that compares it with the column's largest.
pub view Bar(value: Int, most: Int, children: view()) {
  <span class="bar">
    <span class="bar-track">
      <span class="bar-fill" style.width="{100 * value / max(1, most)}%"></span>
    </span>
    <b>children()</b>
  </span>
}

// The name of the language that the page isn't in, and the link that switches to it.
pub fn other_language() -> (Text, Href) {
  if locale.language().starts_with("pt") {
    ("English", "?lang=en")
  } else {
    ("Português", "?lang=pt-BR")
  }
}

// Centavos are only shown if there are any.
pub fn reais(amount: Reais) -> Text {
  locale.money(amount, "BRL", decimals: if amount.units % 100 == 0 { 0 } else { 2 })
}
