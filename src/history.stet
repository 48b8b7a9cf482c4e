// The reports that each open sheet has accepted, by which a repeat is told from a different report.
import server/store
import ./laser { Report }
import ./terms { Name }

// With one row for a sheet, each report would take longer to save than the last. With one row for a
// report, a sheet could gather more rows than the one change that closes it can remove.
const page_size = 128

type Page = Map<Size, Report>  // by the report's number

pub type History { pages: store.Table<(Name, Int), Page, store.OnDisk> = store.Table() }

pub History is store.Tables

pub fn History.new() -> History { History {} }

pub spec fn History.saved(self, sheet: Name, number: Size) -> Report? {
  (try @pages.row((sheet, number / page_size))).get(number)
}

pub fn History.find(self, sheet: Name, number: Size) -> Report? {
  claim result == @saved(sheet, number)

  page = try @pages.get((sheet, number / page_size))
  page.get(number)
}

// It has this report, and is otherwise as it was.
pub spec fn History.has_gained(
  self,
  before: History,
  sheet: Name,
  number: Size,
  report: Report,
) -> Bool {
  every name: Name {
    every n: Size {
      @saved(name, n)
        == if name == sheet and n == number { some(report) } else { before.saved(name, n) }
    }
  }
}

pub fn History.add(edit self, sheet: Name, number: Size, report: Report) {
  claim @has_gained(old self, sheet, number, report)

  key = (sheet, number / page_size)
  var page = @pages.get(key) else Page()
  page[number] = report
  @pages.put(key, page)
}

// It has none of this sheet's reports, and is otherwise as it was.
pub spec fn History.has_lost(self, before: History, sheet: Name) -> Bool {
  every name: Name {
    every n: Size {
      @saved(name, n) == if name == sheet { none } else { before.saved(name, n) }
    }
  }
}

pub fn History.forget(edit self, sheet: Name) {
  claim @has_lost(old self, sheet)

  _ = @pages.remove_range(:under(sheet))
}
