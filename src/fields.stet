// The fields of a list that has commas between them, as each of a header's keys of place does.

pub data Field {
  position: Size,  // in the whole list
  spelling: Text,  // as it was written
  plain: Text,     // in lower case, and with no spaces, which is how fields are compared
}

pub fn split(list: Str) -> List<Field> {
  var found = List<Field>()
  for spelling in list.split(',') {
    found.push(Field {
      position: found.size,
      spelling,
      plain: spelling.lower_ascii().replace(" ", "").trim(),
    })
  }

  found
}

// The fields that are numbers, in order.
pub fn numbers(list: Str) -> List<F64> { split(list).filter_map(field => field.plain.to_float()) }

// Meters are the default, and only some programs write them.
pub fn Field.says_meters(self) -> Bool { @plain == "units=meters" }

pub fn Field.says_other_units(self) -> Bool { @plain.starts_with("units=") and not @says_meters() }
