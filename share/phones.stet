// Phone numbers are kept as they're typed, and may be blank.

pub type Phone = Text where is_valid(it), "Enter a phone number, such as (81) 99876-5432."

const punctuation = " +-.()"

pub fn is_valid(typed: Str) -> Bool {
  typed.size <= 30
    and typed.bytes.all(byte => byte.is_digit() or punctuation.has(byte))
    and (typed.is_blank() or 8 <= digits(typed).size <= 15)
}

pub fn digits(phone: Str) -> Text { phone.bytes.filter(byte => byte.is_digit()).utf8_lossy() }

// The last eight digits are the same with or without the codes for the country and the area.
pub fn local_part(phone: Str) -> Text {
  all = digits(phone)
  all.bytes[max(0, all.size - 8)..].utf8_lossy()
}

expect is_valid(each("", "(81) 99876-5432", "+55 81 3222.1000"))
expect not is_valid(each("1234567", "81 99876-5432 ask for Bia", "()"))
expect local_part(each("+55 (81) 99876-5432", "9876-5432")) == "98765432"
