// The ranking as a spreadsheet, for the instructor's gradebook.
import csv
import server/backend { Request, Staff }
import server/http
import server/sheets
import ./account
import ./state { database }

pub fn download(_: Staff, request: Request) -> http.Response {
  database.read(request, db => {
    var sheet = csv.Writer.for_people(',', [:general, :words, :words])
    sheet.write_row(["Place", "Title", "Maker"])
    for position, number in db.ladder.ranking {
      entry = db.entry(number)
      sheet.write_row(["{position + 1}", entry.illusion.title, account.name_of(db, entry.maker_id)])
    }

    sheets.download("ranking.csv", sheet)
  })
}
