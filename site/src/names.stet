// The four names that are typed for a family, and the limits on them.
import unicode

pub const longest_name = 30

// One character can have any number of accents, and thousands of them would hold up the page.
pub const most_code_points = 500

// They're as they were typed, with any spaces round them.
pub data Names { surname: Text = "", bride: Text = "", groom: Text = "", town: Text = "" }

pub type Field = surname | bride | groom | town

pub fn Names.trimmed(self, field: Field) -> Text {
  unicode.trim(match field {
    :surname => @surname
    :bride => @bride
    :groom => @groom
    :town => @town
  })
}

pub type NameFault = blank | overlong | overloaded

pub fn fault_in(name: Str) -> NameFault? {
  if name.is_empty() { return :blank }
  if unicode.grapheme_count(name) > longest_name { return :overlong }
  if name.char_count() > most_code_points { :overloaded } else { none }
}

pub fn Names.are_in_order(self) -> Bool {
  Field.all.all(field => fault_in(@trimmed(field)) is none)
}
