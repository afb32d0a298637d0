// `times` is enough to overflow an explorer's own feed in one step, and the public one in a few.
type Times = Int where 1 <= it <= 40
type Reader = ann | anna | bo
type Step = announce(Times) | tell(Reader, Times) | catch_up(Reader) | wait

// The model is one list of all that has happened. An item with no reader is public.
data Event { reader: Reader?, hour: Size }

// The positions of the events that are for this reader, and still kept.
fn kept_for(reader: Reader, history: [Event]) -> List<Int> {
  List.filled_by(history.size, at => at).filter(at => {
    event = history[at]
    newer = history[at + 1..].count(later => later.reader == event.reader)
    if event.reader is none { newer < 100 } else { event.reader == reader and newer < 20 }
  })
}

test "however far behind, a reader gets the news that's kept in the order that it happened" (
  steps: [Step; 12],
) {
  var news = News(), history = List<Event>(), hour = 0
  var last_read = Map<Reader, (Bookmark, Int)>()
  for step in steps {
    match step {
      :announce(times) => for _ in 0..times {
        news.announce(hour, "{history.size}")
        history.push(Event { reader: none, hour })
      }
      :tell(reader, times) => for _ in 0..times {
        news.tell(reader.name, hour, "{history.size}")
        history.push(Event { reader, hour })
      }
      :catch_up(reader) => last_read[reader] = (news.end_for(reader.name), history.size)
      :wait => hour += 1
    }

    for reader in Reader.all {
      (bookmark, first_unread) = last_read.get(reader) else (Bookmark {}, 0)
      unread = kept_for(reader, history).filter(at => at >= first_unread)
      expect news.since(reader.name, bookmark).map(item => (item.hour, item.text))
        == unread.map(at => (history[at].hour, "{at}"))
    }
  }
}

test "an older game's items keep their order, and come before new ones of the same hour" {
  var news = News()
  for hour in 7..=8 {
    news.add("ann", Item { hour, text: "own {hour}" }, private_items_kept)
    news.add(public_feed, Item { hour, text: "public {hour}" }, public_items_kept)
  }

  news.announce(8, "new public")
  news.tell("ann", 8, "new own")
  expect news.since("ann", Bookmark {}).map(item => item.text)
    == ["public 7", "own 7", "public 8", "own 8", "new public", "new own"]
}
