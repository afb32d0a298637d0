// What has happened lately. There's a feed for everyone, and one for each explorer. News is saved
// in the same change as its cause, so nobody hears of something that a crash then undoes.
import server/store
import ./explorers { Name }

// Each feed keeps only its latest items. A connection that falls further behind misses some.
const public_items_kept = 100
const private_items_kept = 20

// No explorer can have this name.
const public_feed = ""

// `public_so_far` is how many public items there had been, counting this one. It places an
// explorer's own item among them. An item that was saved without it has only its hour to go by.
pub data Item { hour: Size, text: Text, public_so_far: Int = 0 }

// An item's key is its feed, and its number there, from 1.
pub type News { items: store.Table<(Text, Int), Item> = store.Table() }

pub News is store.Tables

pub fn News.new() -> News { News {} }

pub fn News.announce(edit self, hour: Size, text: Str) {
  item = Item { hour, text, public_so_far: @latest(public_feed) + 1 }
  @add(public_feed, item, public_items_kept)
}

pub fn News.tell(edit self, name: Name, hour: Size, text: Str) {
  item = Item { hour, text, public_so_far: @latest(public_feed) }
  @add(name, item, private_items_kept)
}

fn News.add(edit self, feed: Str, take item: Item, kept: Int) {
  number = @latest(feed) + 1
  @items.insert((feed, number), item)
  @items.remove((feed, number - kept))
}

fn News.latest(self, feed: Str) -> Int {
  var newest_first = @items.all().under(feed).reversed()
  row = newest_first.next() else return 0
  row.key().1
}

// How far a reader has got in their two feeds.
pub data Bookmark { in_public: Int = 0, in_private: Int = 0 }

pub fn News.end_for(self, name: Name) -> Bookmark {
  Bookmark { in_public: @latest(public_feed), in_private: @latest(name) }
}

// In the order that they happened. The sort is stable, so an explorer's own items come just after
// the public one whose count they share.
pub fn News.since(self, name: Name, bookmark: Bookmark) -> List<Item> {
  unread = @after(public_feed, bookmark.in_public) + @after(name, bookmark.in_private)
  unread.sorted_by(item => (item.hour, item.public_so_far))
}

fn News.after(self, feed: Str, number: Int) -> List<Item> {
  @items.all().under(feed).after((feed, number)).values()
}

test "a reader gets the public feed and their own, and old items are dropped" {
  var news = News()
  for hour in 0..150 { news.announce(hour, "public") }
  bookmark = news.end_for("ann")
  news.tell("anna", 150, "not for ann")
  news.tell("ann", 151, "for ann")
  news.announce(152, "for all")
  expect news.since("ann", bookmark).map(item => item.text) == ["for ann", "for all"]
  expect news.since("bo", Bookmark {}).size == 100
}
