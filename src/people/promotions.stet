// Why someone can't be made an instructor yet.
part of people

// The refusal says what has to go first.
fn check_has_no_work(db: State, who: Member, id: Str) {
  entered = entries_in_contest(db, id)
  registered = db.registrations.all_with_key(it => it.maker, id).keys()
  if entered.is_empty() and registered.is_empty() { return }

  var steps = List<Text>()
  made = entered.filter(number => db.entry(number).maker_id == id)
  partnered = entered.filter(number => not made.has(number))
  if not made.is_empty() {
    steps.push("take {quoted_titles(db, made)} out of the contest")
  }

  if not partnered.is_empty() {
    steps.push("remove them as the partner on {quoted_titles(db, partnered)}")
  }

  if not registered.is_empty() {
    titles = registered.map(key => quoted(access.registration(db, who, key).1.illusion.title))
    steps.push("have them withdraw {titles.join(", ")}")
  }

  name = in_sentence(account.name_of(db, id))
  fail calls.invalid("{name} can't be an instructor yet. First {steps.join(", and ")}.")
}

fn quoted_titles(db: State, numbers: [Int]) -> Text {
  numbers.map(number => quoted(db.entry(number).illusion.title)).join(", ")
}

fn quoted(title: Str) -> Text { "“{in_sentence(title)}”" }
