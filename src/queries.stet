// The requests that only look.
import ./atlas_pages
import ./explorers { Name }
import ./forecasts
import ./help
import ./look_pages
import ./news { Bookmark, News }
import ./phrases { clock }
import ./protocol { Query }
import ./relic_pages
import ./state { State }

const max_news_listed = 20

pub fn run(state: State, name: Name, query: Query) -> Text {
  // **A forecast compares this explorer's planting the fence now with their not planting it.**
  spec now = state.world().desert
  claim if succeeds and query is :forecast(spot) {
    planted = now.with_fence(name, spot else state.explorer(name).spot)
    forecasts.ends_with_effects(result, planted, now, state.world().atlas)
  }

  world = state.world()
  here = state.explorer(name).spot
  match query {
    :help => help.page
    :look => look_pages.look(state, name)
    :map => look_pages.map(world.view(), state.explorers, here)
    :forecast(spot) => forecasts.describe(world.desert, world.atlas, name, spot else here)
    :atlas => atlas_pages.overview(world.view(), here)
    :atlas_entry(building) => atlas_pages.entry(world.view(), building)
    :relics => relic_pages.overview(world.view(), state.explorers)
    :news => latest_news(state.news, name)
  }
}

fn latest_news(news: News, name: Name) -> Text {
  items = news.since(name, Bookmark {})
  if items.is_empty() { return "Nothing has happened yet." }
  items.last_items(max_news_listed).map(item => "{clock(item.hour)}: {item.text}").join("\n")
}
