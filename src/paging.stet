// The query and the reply that every long list shares.
import json { Json }
import server/http
import server/store

pub type PageSize = Int where 1 <= it <= 500

pub data PageQuery { cursor: Text = "", limit: PageSize = 100 }
pub PageQuery is http.Query

// `next` is the cursor for the following page, and is left out on the last one.
pub data Page<T> { items: List<T>, next: Text? }
pub Page<T: Json> is Json

pub fn reply<T: Owned>(take page: store.Page<T>) -> Page<T> {
  Page { items: page.items, next: page.next }
}
