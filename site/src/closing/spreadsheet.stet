import csv
import ../rules/report { Report, Share }

// It begins with the mark that tells Excel it's UTF-8.
pub fn to_csv(report: Report) -> Text {
  var sheet = csv.Writer.for_people(',', [:words])
  for title in ["Cheese", "Opening (g)"] { sheet.write_cell(title) }
  for share in Share.all { sheet.write_cell("{share.label} (g)") }
  for title in ["Takings", "Cost of sales", "Cost of losses", "Earnings"] {
    sheet.write_cell("{title} ($)")
  }

  sheet.end_row()

  for account in report.accounts {
    sheet.write_cell(account.cheese.name)
    sheet.write_cell("{account.opening}")
    for share in Share.all { sheet.write_cell("{account.grams(share)}") }
    for amount in [account.takings, account.cost(:sold), account.losses(), account.earnings()] {
      sheet.write_cell("{amount}")
    }

    sheet.end_row()
  }

  "\u{feff}{sheet.take_text()}"
}
