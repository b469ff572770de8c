// Letting in those who created their own accounts, and are waiting.
part of people

// Someone who's waiting, with the name that the instructor's screen showed for them.
pub data Applicant { id: Text, name: Text }

// Returns the ids of those who stay waiting, since their names have changed. This leaves
// alone anyone who is no longer waiting, so that an old screen can't demote them.
export mutation let_in(
  staff: Staff,
  edit db: State,
  edit tx: Tx,
  shown: List<Applicant>,
) -> List<Text> {
  claim before appoint(_, saved, _, id, _) {
    any applicant in shown { applicant.id == id and saved.names.row(id) == applicant.name }
  }

  var renamed = List<Text>()
  for applicant in shown {
    if roles.with_rank(account_of(tx, applicant.id).role) is not :waiting { continue }
    if db.names.get(applicant.id) == applicant.name {
      appoint(staff, edit db, edit tx, applicant.id, :student)
    } else {
      renamed.push(applicant.id)
    }
  }

  renamed
}
