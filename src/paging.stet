// What every list takes and returns.
import json { Json }
import server/http
import server/store

pub type PageSize = Int where 1 <= it <= 200

// `from` is the `next` of the page before.
pub data Wanted is http.Query { from: Text = "", limit: PageSize = 50 }

pub data Page<Item> { items: List<Item>, next: Text? }
pub Page<Item: Json> is Json { writes_null = true }

pub fn of<Item: Owned>(take page: store.Page<Item>) -> Page<Item> {
  Page { items: page.items, next: page.next }
}

// Messages are paged by their count from 1, so a caller can come back for whatever is new.
pub data Since is http.Query { after: Size = 0, limit: PageSize = 50 }

pub data Messages<Item> { items: List<Item>, has_more: Bool }
pub Messages<Item: Json> is Json

pub fn Since.page<Item: Owned, E>(
  self,
  last: Int,
  item_at: fn(Int) -> Item fails E,
) -> Messages<Item> {
  end = min(@after + @limit, last)
  var items = List<Item>()
  for at in @after..end { items.push(item_at(at + 1)) }
  Messages { items, has_more: end < last }
}
