// A lemma can't make a call that edits. So each `_in_both` function makes such calls on copies,
// and the prover carries what it claims over to the real calls, which get the same arguments.
part of secrecy

// The parts of a State that an action works on.
data Scene { world: World, news: News, explorer: Explorer }

spec fn scenes_look_alike(one: Scene, other: Scene) -> Bool {
  world.look_alike(one.world, other.world)
    and identical(one.news, other.news)
    and one.explorer == other.explorer
}

fn scene_of(game: State, name: Name) -> Scene {
  var explorer = game.explorer(name)
  explorer.act_at(game.world().desert.hour)
  Scene { world: game.world(), news: copy game.news, explorer }
}

fn Scene.route_to(self, name: Name, goal: Goal) -> List<Spot> {
  var walker = copy @explorer
  to = actions.destination_of(goal, walker.spot, @world.atlas)
  actions.advance(edit walker, to, @world.relics.is_hauling(name), @world.desert.sand, @world.atlas)
}

inline fn Scene.perform(edit self, name: Name, action: Action) -> Outcome<Text> fails nothing {
  :replied(actions.perform(edit @world, edit @news, name, edit @explorer, action) catch refusal {
    return :refused(refusal)
  })
}

// What an action would do, short of saving it.
fn rehearse(game: State, name: Name, action: Action) -> (Scene, Outcome<Text>) {
  var scene = scene_of(game, name)
  done = scene.perform(name, action)
  (scene, done)
}

fn rehearse_in_both(one: State, other: State, name: Name, action: Action) -> Outcome<Text> {
  proved require look_alike(one, other)
  proved require if scene_of(one, name) returns mine and scene_of(other, name) returns theirs {
    earns_the_same(mine, theirs, name, action)
  }

  spec first = rehearse(one, name, action)
  spec second = rehearse(other, name, action)
  claim result == first.1 and result == second.1
  claim scenes_look_alike(first.0, second.0)
  claim (one.world() == first.0.world) == (other.world() == second.0.world)

  var scene = scene_of(one, name), other_scene = scene_of(other, name)
  _ = perform_in_both(edit scene, edit other_scene, name, action)
  (rehearsed, done) = rehearse(one, name, action)
  prove identical(scene, rehearsed) by { unfold rehearse }
  (other_rehearsed, _) = rehearse(other, name, action)
  prove identical(other_scene, other_rehearsed) by { unfold rehearse }
  done
}

// Runs the real action. Its claims tie that to a rehearsal, one game at a time.
fn act(edit game: State, name: Name, action: Action) -> Outcome<Text> fails nothing {
  spec scene = rehearse(old game, name, action).0
  spec done = rehearse(old game, name, action).1
  claim identical(game.news, scene.news)
  claim if done is :replied(reply) {
    result is :replied(whole) and whole == actions.with_look(game, name, action, reply)
  }

  claim if done is :replied(_) {
    identical(game.explorers, with_explorer(old game.explorers, name, scene.explorer))
  }

  claim if done is :refused(_) {
    result == done and identical(game.explorers, old game.explorers)
  }

  claim (old game).saved_world() is some(was)
    and game.saved_world() is some(now)
    and identical(now, if done is :refused(_) or was == scene.world { was } else { scene.world })

  _ = rehearse(game, name, action)
  :replied(actions.run(edit game, name, action) catch refusal { return :refused(refusal) })
}

fn with_explorer(everyone: Explorers, name: Name, explorer: Explorer) -> Explorers {
  var changed = copy everyone
  state.save_turn(edit changed, name, explorer)
  changed
}

fn look_in_both(one: State, other: State, name: Name, action: Action, reply: Str) -> Bool {
  proved require look_alike(one, other)
  claim result

  actions.with_look(one, name, action, reply) == actions.with_look(other, name, action, reply)
}

fn perform_in_both(edit one: Scene, edit other: Scene, name: Name, action: Action) -> Bool
    fails nothing {
  proved require scenes_look_alike(one, other)
  proved require earns_the_same(one, other, name, action)
  claim result and scenes_look_alike(one, other)

  // These have lemmas of their own, since one search for every action reaches its limit.
  if action is :go(goal) { return go_in_both(edit one, edit other, name, goal) }
  if action is :copy_walls { return copy_in_both(edit one, edit other, name) }
  if action is :enter { return enter_in_both(edit one, edit other, name) }
  if action is :fence { return fence_in_both(edit one, edit other, name) }
  if action is :take_relic { return take_in_both(edit one, edit other, name) }
  if action is :drop_relic { return drop_in_both(edit one, edit other, name) }
  one.perform(name, action) == other.perform(name, action)
}

fn copy_in_both(edit one: Scene, edit other: Scene, name: Name) -> Bool fails nothing {
  proved require scenes_look_alike(one, other)
  proved require earns_the_same(one, other, name, :copy_walls)
  claim result and scenes_look_alike(one, other)

  one.perform(name, :copy_walls) == other.perform(name, :copy_walls)
}

fn enter_in_both(edit one: Scene, edit other: Scene, name: Name) -> Bool fails nothing {
  proved require scenes_look_alike(one, other)
  claim result and scenes_look_alike(one, other)

  prove every room, _ in one.world.atlas.finds {
    one.world.real_city().door(room) == other.world.real_city().door(room)
  }

  one.perform(name, :enter) == other.perform(name, :enter)
}

fn fence_in_both(edit one: Scene, edit other: Scene, name: Name) -> Bool fails nothing {
  proved require scenes_look_alike(one, other)
  claim result and scenes_look_alike(one, other)

  one.perform(name, :fence) == other.perform(name, :fence)
}

fn take_in_both(edit one: Scene, edit other: Scene, name: Name) -> Bool fails nothing {
  proved require scenes_look_alike(one, other)
  claim result and scenes_look_alike(one, other)

  one.perform(name, :take_relic) == other.perform(name, :take_relic)
}

fn drop_in_both(edit one: Scene, edit other: Scene, name: Name) -> Bool fails nothing {
  proved require scenes_look_alike(one, other)
  claim result and scenes_look_alike(one, other)

  one.perform(name, :drop_relic) == other.perform(name, :drop_relic)
}

fn go_in_both(edit one: Scene, edit other: Scene, name: Name, goal: Goal) -> Bool fails nothing {
  proved require scenes_look_alike(one, other)
  proved require earns_the_same(one, other, name, :go(goal))
  claim result and scenes_look_alike(one, other)

  to = actions.destination_of(goal, one.explorer.spot, one.world.atlas) catch _ {
    return one.perform(name, :go(goal)) == other.perform(name, :go(goal))
  }

  var first = copy one, second = copy other
  first.world.leave(name)
  second.world.leave(name)
  is_hauling = one.world.relics.is_hauling(name)
  route =
    actions.advance(edit first.explorer, to, is_hauling, one.world.desert.sand, one.world.atlas)
  lookouts = scouting.lookouts_along(route, name)
  look_around_in_both(
    edit first.world,
    edit second.world,
    edit first.news,
    edit second.news,
    lookouts,
  )

  told = one.perform(name, :go(goal))
  prove identical(one, first)
  other_told = other.perform(name, :go(goal))
  prove identical(other.world, second.world) and identical(other.news, second.news)
  prove one.explorer == other.explorer
  prove told is :replied(_)
  prove other_told is :replied(_)
  told == other_told
}

fn look_around_in_both(
  edit one: World,
  edit other: World,
  edit news: News,
  edit other_news: News,
  lookouts: [Lookout],
) {
  proved require world.look_alike(one, other) and identical(news, other_news)
  proved require every lookout in lookouts { show_the_same(one, other, lookout.spot) }
  claim world.look_alike(one, other) and identical(news, other_news)

  var first = copy one, second = copy other
  _ = world.surveys_agree(edit first, edit second, lookouts)
  scouting.look_around(edit one, edit news, lookouts)
  scouting.look_around(edit other, edit other_news, lookouts)
}

fn abandon_in_both(
  edit one: World,
  edit other: World,
  edit news: News,
  edit other_news: News,
  idlers: [IdleHauler],
) {
  proved require world.look_alike(one, other) and identical(news, other_news)
  claim world.look_alike(one, other) and identical(news, other_news)

  reports.report_idle_haulers(edit news, one.desert.hour, idlers)
  one.abandon_relics(idlers)
  reports.report_idle_haulers(edit other_news, other.desert.hour, idlers)
  other.abandon_relics(idlers)
}

fn next_hour_in_both(
  one: World,
  other: World,
  edit news: News,
  edit other_news: News,
  lookouts: [Lookout],
  idlers: [IdleHauler],
) -> (World, World) {
  proved require world.look_alike(one, other) and identical(news, other_news)
  proved require if one.an_hour_on() returns later and other.an_hour_on() returns other_later {
    every lookout in lookouts { show_the_same(later, other_later, lookout.spot) }
  }

  claim world.look_alike(result.0, result.1) and identical(news, other_news)

  var first = one.an_hour_on(), first_news = copy news
  var second = other.an_hour_on(), second_news = copy other_news
  reports.report_hour(edit first_news, one.view(), first.view())
  reports.report_hour(edit second_news, other.view(), second.view())
  look_around_in_both(edit first, edit second, edit first_news, edit second_news, lookouts)
  abandon_in_both(edit first, edit second, edit first_news, edit second_news, idlers)

  next = hourly.next_hour(one, edit news, lookouts, idlers)
  prove identical(next, first)
  prove identical(news, first_news)
  other_next = hourly.next_hour(other, edit other_news, lookouts, idlers)
  prove identical(other_next, second)
  prove identical(other_news, second_news)
  (next, other_next)
}

// What a newcomer's first look around would do, short of saving it.
fn arrive(game: State, lookouts: [Lookout]) -> (World, News) {
  var seen = game.world(), news = copy game.news
  scouting.look_around(edit seen, edit news, lookouts)
  (seen, news)
}

fn arrive_in_both(one: State, other: State, lookouts: [Lookout]) {
  proved require look_alike(one, other)
  proved require if one.saved_world() is some(first) and other.saved_world() is some(second) {
    every lookout in lookouts { show_the_same(first, second, lookout.spot) }
  }

  spec mine = arrive(one, lookouts)
  spec theirs = arrive(other, lookouts)
  claim world.look_alike(mine.0, theirs.0) and identical(mine.1, theirs.1)
  claim (one.world() == mine.0) == (other.world() == theirs.0)

  var seen = one.world(), news = copy one.news
  var other_seen = other.world(), other_news = copy other.news
  look_around_in_both(edit seen, edit other_seen, edit news, edit other_news, lookouts)
  arrival = arrive(one, lookouts)
  prove identical(arrival.0, seen)
  prove identical(arrival.1, news)
  other_arrival = arrive(other, lookouts)
  prove identical(other_arrival.0, other_seen)
  prove identical(other_arrival.1, other_news)
}

// Runs the real join. Its claims tie that to `arrive`, one game at a time.
fn join(edit game: State, name: Name, key_hash: [u8; 32]) -> Refusal? fails nothing {
  spec was = (old game).world()
  spec arrival = arrive(old game, [Lookout { name, spot: was.camp() }])
  spec newcomer = Explorer { key_hash, spot: was.camp(), acted_at: was.desert.hour }
  claim if result is not none { identical(game, old game) }
  claim if result is none { identical(game.news, arrival.1) }
  claim if result is none {
    game.saved_world() is some(now)
      and identical(now, if was == arrival.0 { was } else { arrival.0 })
  }

  claim if result is none {
    identical(game.explorers, with_explorer(old game.explorers, name, newcomer))
  }

  _ = arrive(game, [Lookout { name, spot: game.world().camp() }])
  game.join(name, key_hash) catch refusal { return refusal }
  none
}
