// Reads a list of students that's typed or pasted from a spreadsheet. Each line has a name, and
// then perhaps a phone number.
import calls
import unicode
import ../share/phones { Phone }
import ./state { Contact, UserName }

const phone_start = ascii_set("0123456789+(")

fn read_line(line: Str) -> Contact? {
  columns = line.replace(",", "\t").replace(";", "\t")

  // A tab is a space to `trim`, so that drops the empty columns at either end.
  (first, second) = unicode.trim(columns).cut('\t')
  contact = try read_column(first)
  number = second else return contact

  // Another column, such as a year, would pass for more of the number.
  if number.has('\t') or not contact.phone.is_blank() { return none }
  Contact { ..contact, phone: try Phone.of(tidy(number)) }
}

// The name ends where a number starts.
fn read_column(column: Str) -> Contact? {
  split = column.bytes.find_in(phone_start) else column.size
  (before, number) = (try column.bytes[..split].utf8(), try column.bytes[split..].utf8())
  name = unicode.trim(before)
  bare_name = name.strip_suffix("-") else name.strip_suffix(":") else name
  Contact { name: try UserName.of(tidy(bare_name)), phone: try Phone.of(tidy(number)) }
}

fn tidy(text: Str) -> Text { unicode.words(text).join(" ") }

pub fn contacts(text: Str) -> List<Contact> {
  var found = List<Contact>()
  for index, line in text.lines() {
    if line.is_blank() { continue }
    contact = read_line(line)
      else fail calls.invalid(
        `Line {number} should have a name, and then a phone number.`,
        field: "lines",
      ).with_value("number", "{index + 1}")

    found.push(contact)
  }

  found
}

test "a name ends where the number starts" {
  line = "João  da Silva{each(", ", ";", "\t", " ")}(81) 99876-5432\r"
  expect contacts(line) == [Contact { name: "João da Silva", phone: "(81) 99876-5432" }]
  expect contacts("\nAna\n\n") == [Contact { name: "Ana", phone: "" }]
}

test "a line that can't be read is named" {
  expect contacts("Ana\n\n{each("99876-5432", "Bia, 123")}") fails e
    and e.message.contains("Line 3")
}

test "a number isn't taken for a name, or for part of one" {
  line = each("81;99999-0004", "Ana 3222-1000, 3222-1001", "Ana 2019, 3222-1000", ";;")
  expect contacts(line) fails e and e.message.contains("Line 1")
}

test "a third column isn't taken for more of the number" {
  expect contacts("Bia\t99876-5432\t2019") fails e and e.message.contains("Line 1")
}

test "a line gives just the name and the number that it was made from, or else is refused" {
  name = each("Ana", "Ana-Clara D'Ávila Jr.")
  phone = each("3222-1000", "(81) 99876-5432", "+55 81 3222.1000")
  (gap, column) = (each("\t", ", ", ";"), each("2019", "34", "81", "3222-1001", "Turma B"))
  for written in ["{name}{gap}{phone}{gap}", "{name} - {phone}", "{name}: {phone}"] {
    expect contacts(written) == [Contact { name, phone }]
  }

  expect contacts("{name}{gap}{phone}{gap}{column}") fails _
  expect contacts("{name}{gap}{column}{gap}{phone}") fails _
}

test "of all lines of up to four columns, only a name and perhaps a number are read" {
  cells = ["", " ", "Ana Lima", "ana@example.com", "(81) 3222-1000", "2019"]
  gap = each(",", ";", "\t", " ; ")
  for code in 0..cells.size.pow(4) {
    columns = List.filled_by(4, at => cells[code / cells.size.pow(at) % cells.size])
    first = columns.find_where(it => not it.is_blank()) else continue
    last = columns.find_last_where(it => not it.is_blank()) else continue
    (name, rest) = (columns[first], columns[first + 1..last + 1])
    line = "Bia\n{columns.join(gap)}"
    if name is "Ana Lima" | "ana@example.com" and rest is [] | ["(81) 3222-1000"] {
      expect contacts(line)[1..] == [Contact { name, phone: rest.join("") }]
    } else {
      expect contacts(line) fails e and e.message.contains("Line 2")
    }
  }
}
