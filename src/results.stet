// The ranking as a spreadsheet, for the instructor's gradebook. A maker and a partner get a row
// each, with their address, since two people can share a name.
import csv
import server/backend { Request, Staff }
import server/http
import server/sheets
import ./account
import ./state { database }

pub fn download(_: Staff, _: Request) -> http.Response {
  db = database.state()
  var sheet = csv.Writer.for_people(',', [:general, :words, :words, :words])
  sheet.write_row(["Place", "Title", "Maker", "Email"])
  for position, number in db.ladder.ranking {
    entry = db.entry(number)
    for id in entry.credited_ids() {
      person =
        database.members().get(id) else panic("an account that has been used is never removed")
      (name, email) = (account.name_of(db, id), person.name)
      sheet.write_row(["{position + 1}", entry.illusion.title, name, email])
    }
  }

  sheets.download("ranking.csv", sheet)
}
