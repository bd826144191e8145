// What the forms for a family have in common.
import ./names { Field, Names, fault_in, longest_name, most_code_points }
import ./wedding { MottoFault }

table label_of(field: Field) -> Str {
  :surname => "Surname"
  :bride   => "Bride"
  :groom   => "Groom"
  :town    => "Town"
}

// Why the form can't be sent yet, or nothing if it can.
pub fn objections_to(names: Names, motto_fault: MottoFault? = none) -> Text {
  var needs = List<Text>(), sentences = List<Text>()
  for field in Field.all {
    match fault_in(names.trimmed(field)) {
      some(:blank) => needs.push("a {field.name}")
      some(:overlong) => sentences.push("The {field.name} has more than {longest_name} characters.")
      some(:overloaded) => sentences.push(
        "The {field.name} has more than {most_code_points} Unicode code points, counting each accent as one."
      )
      none => {}
    }
  }

  match motto_fault {
    some(:empty) => needs.push("a motto")
    some(_) => sentences.push("The motto isn’t a sentence.")
    none => {}
  }

  if needs.pop() is some(last) {
    all = if needs.is_empty() { last } else { "{needs.join(", ")} and {last}" }
    sentences.insert(0, "They still need {all}.")
  }

  sentences.join(" ")
}

pub view NameFields(edit names: Names) {
  <div class="names">
    <NameField field={:surname} name={edit @names.surname}/>
    <NameField field={:bride} name={edit @names.bride}/>
    <NameField field={:groom} name={edit @names.groom}/>
    <NameField field={:town} name={edit @names.town}/>
  </div>
}

view NameField(field: Field, edit name: Text) {
  <label>
    {label_of(field)}
    <input value={edit @name} autocomplete="off" autofocus={field == :surname}/>
  </label>
}

// The button that sends the form, which is disabled while there's anything against it.
pub view FormFooter(objections: Str, children: view()) {
  <footer>
    <p class="how objections" role="status">{objections}</p>
    <button class="primary" disabled={not objections.is_empty()}>children()</button>
  </footer>
}
