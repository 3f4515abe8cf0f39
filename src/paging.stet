// Every list is sent in pages, in the same way.
import json { Json }
import server/http
import server/store

pub type PageSize = Int where 1 <= it <= 200

// `from` is the `next` of the page before.
pub data Wanted { from: Text = "", limit: PageSize = 50 }
pub Wanted is http.Query

pub data Listing<T: Owned> { items: List<T>, next: Text? }
pub Listing<T: Json + Owned> is Json { writes_null = true }

pub fn Listing.new<T>(take page: store.Page<T>) -> Listing<T> {
  Listing { items: take page.items, next: take page.next }
}
