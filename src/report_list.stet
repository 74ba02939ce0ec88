// The reports that are open to someone, a page at a time.
import calls
import fields
import extra/data_table { Query, ServerPage }
import server/backend { User }
import ./access
import ./access { OpenedReport }
import ./account
import ./reports
import ./reports { FiledReport }
import ./state { State, database }

pub data Author { id: Text, name: Text }

pub data ListedReport { filed: FiledReport, author: Author, may_correct: Bool }

pub ListedReport is fields.Fields

// `authors` has everyone who filed one of the reports that are open to the user, on any page.
pub data ReportPage { page: ServerPage<ListedReport>, authors: List<Author> }

// Reading a filter or an order takes time by the square of its length. This has room for some 480
// authors to be ticked at once.
const max_query_bytes = 20_000

export query page(user: User, db: State, query: Query) -> ReportPage {
  if query.filter.size + query.sort.size > max_query_bytes {
    fail calls.invalid("That's too many filters at once.")
  }

  caller = access.reader(user)
  all = caller.open_reports(db)
  found = query.page_of(sorted(filtered(all, query), query))
  rows = found.rows.map(opened => ListedReport {
    filed: reports.shown(opened),
    author: author_of(db, opened.author_id),
    may_correct: caller.may_correct(opened),
  })

  ReportPage { page: ServerPage { rows, total: found.total, query }, authors: authors_of(db, all) }
}

pub data Address { account_id: Text, email: Text }

// People choose their own names, so a coordinator is also told whose account filed each report.
// This isn't part of `page`, since a query that takes `db` can't read the accounts.
export query addresses(user: User) -> List<Address> {
  if not access.reader(user).permissions().may_coordinate { return [] }
  database.members()
    .list().items
    .map(member => Address { account_id: member.id, email: member.name })
}

// A report has to match each filter that's in use, by any of the values that are ticked in it.
fn filtered(all: [OpenedReport], query: Query) -> List<OpenedReport> {
  obstacle_ids = query.filter_values("obstacles").filter_map(text => text.to_int())
  author_ids = query.filter_values("author")
  shelter_ids = query.filter_values("shelter").filter_map(text => text.to_int())
  all.filter(it => {
    (obstacle_ids.is_empty() or it.saved.obstacles.any(id => obstacle_ids.has(id)))
      and (author_ids.is_empty() or author_ids.has(it.author_id))
      and (shelter_ids.is_empty() or shelter_ids.has(it.saved.shelter))
  })
}

// The sorts are stable, so reports that tie stay in the order that they were filed, or its reverse.
fn sorted(take rows: List<OpenedReport>, query: Query) -> List<OpenedReport> {
  order = query.order("-date")
  match order.field {
    "party_size" => rows.sort_by(it => (it.saved.party_size, it.saved.date))
    else => rows.sort_by(it => it.saved.date)
  }

  if order.is_descending { rows.reverse() }
  rows
}

fn authors_of(db: State, all: [OpenedReport]) -> List<Author> {
  var authors = List<Author>()
  for id in Set.of(all.map(it => it.author_id)) { authors.push(author_of(db, id)) }
  authors.sorted_by(it => it.name.lower_ascii())
}

fn author_of(db: State, id: Str) -> Author { Author { id, name: account.name_of(db, id) } }
