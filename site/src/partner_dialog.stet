// Where an instructor chooses, replaces or removes an entry's partner.
import calls { Edit }
import text_search
import unicode
import widgets/combobox
import widgets/dialog
import ../../share/direction { in_sentence }
import ../../src/partners { Choices, Student }

pub view PartnerDialog(number: Int, title: Str, on.close) {
  live choices = Server.partners.choices(number)

  if @choices is some(choices) {
    <dialog.Dialog aria-label="Choose a partner" on.close={on.close()}>
      <PartnerForm number={number} title={title} choices={choices} on.close={on.close()}/>
    </dialog.Dialog>
  }
}

view PartnerForm(number: Int, title: Str, choices: Choices, on.close) {
  var search = ""
  live options = choices.students.map(option_for).sorted_by(it => unicode.lower(it.label))

  fn save(partner_id: Text?) {
    _ = await Server.partners.set(number, Edit.of(choices.partner?.user_id, partner_id))
    await on.close()
  }

  // A form that `edits` would describe another instructor's choice by its id.
  // allow(unchecked-edit): the field starts blank, and `save` sends the partner that's shown.
  <form on.submit={await save(form)}>
    <h2>"Partner on “{in_sentence(title)}”"</h2>
    if choices.partner is some(partner) {
      <p id="present-partner">"It's now {option_for(partner).label}."</p>
    }
    <p class="muted">
      "A partner is named beside its maker, gets a row in the spreadsheet, and can't judge it."
    </p>
    <div>
      <label>
        "New partner"
        <combobox.SearchableSelect
          name="partner_id"
          options={@options.filter(it => text_search.contains(it.label, @search))}
          placeholder="Search by name or address"
          no_options="No other active student matches."
          required
          on.search={@search = value}
        />
      </label>
    </div>
    <footer>
      if choices.partner is not none {
        <button type="button" class="ghost" on.click={await save(none)}>"Remove partner"</button>
      }
      <button type="button" on.click={on.close()}>"Cancel"</button>
      <button class="primary">"Save"</button>
    </footer>
  </form>
}

// Two students can share a name.
fn option_for(student: Student) -> combobox.Option {
  combobox.Option { value: student.user_id, label: "{in_sentence(student.name)} ({student.email})" }
}
