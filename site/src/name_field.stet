// The field for changing a name, whether it's one's own or a student's.
import editing { Draft }
import ../../share/direction
import ../../src/account { UserName }
import ./layout { Field }

// The server refuses the same names. But its refusal can't name a field that's the whole draft, so
// it would be shown at the form's end.
pub view NameField(edit name: Draft<UserName>, autocomplete: Literal) {
  <Field
    label="Name, as the class sees it"
    value={edit @name}
    required
    autocomplete={autocomplete}
    form-problem={if direction.has_controls(@name.text()) { "That name {direction.why_refused}" }}
  />
}
