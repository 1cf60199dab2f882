// The routes that show where the words went.
import json { Json }
import time { YearMonth }
import server/http { Request, SignedIn }
import server/verbs { Verbs }
import ./orders { ArticleName }
import ./state { database, month_of }
import ./views { EditView, OrderView }

pub fn add_routes(edit router: http.Router<Text>) {
  router.read("GET /orders", list_orders)
  router.read("GET /costly-edits", list_costly_edits)
}

pub type PageSize = Int where 1 <= it <= 200

data OrderQuery is http.Query {
  article: ArticleName? = none,
  from: Text = "",
  limit: PageSize = 50,
}

data OrderPage is Json { orders: List<OrderView>, next: Text? }

fn list_orders(_: SignedIn<Text>, request: Request, query: OrderQuery) -> OrderPage {
  database.read(request, state => {
    page = if query.article is some(name) {
      newest_first = state.orders.all_with_key(it => it.article, name).reversed()
      newest_first.page(query.from, query.limit, (id, order) => views.summary(id, order))
    } else {
      newest_first = state.orders.all().reversed()
      newest_first.page(query.from, query.limit, (id, order) => views.summary(id, order))
    }

    OrderPage { orders: page.items, next: page.next }
  })
}

data EditQuery is http.Query { month: YearMonth? = none, from: Text = "", limit: PageSize = 50 }
data EditPage is Json { month: Text, edits: List<EditView>, next: Text? }

// Lists the sentences that a month's words were spent on, costliest first.
fn list_costly_edits(_: SignedIn<Text>, request: Request, query: EditQuery) -> EditPage {
  month = query.month else month_of(Clock.now())
  database.read(request, state => {
    costliest_first = state.paid.all_by(it => it.cost).under(month).reversed()
    page = costliest_first.page(query.from, query.limit, (id, _) => views.costly_edit(state, id))
    EditPage { month: "{month}", edits: page.items, next: page.next }
  })
}
