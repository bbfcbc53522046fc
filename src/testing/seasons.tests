// Whole seasons played at random, as lists of turns for tests to check. Hints get rides open, and
// random orders knock them down. There are three kinds, since each reaches parks that the others
// seldom do.
import random { Rng }
import ../commands
import ../foreman
import ../park { Order, Park, swap_wood }
import ../rides { all_members }
import ../vines { Site }

// A park, and what the player does in it. The order may be one that's refused. A turn with no order
// ends the week.
pub data Turn { park: Park, order: Order?, is_hint: Bool }

pub fn Turn.line(self) -> Text { @order.map(order => commands.spell(order)) else "next" }

// The park once the turn has been played.
pub fn Turn.outcome(self) -> Park {
  var park = copy @park
  if @order is some(order) {
    _ = park.carry_out(order) catch _ { return park }
  } else {
    _ = park.end_week()
  }

  park
}

// How often the player takes the foreman's hint.
pub table Skill | hint_chance: F64 {
  clueless      | 0.0
  poor          | 0.25
  fair          | 0.5
  good          | 0.75
  expert        | 1.0
}

// Each order is either a hint or random, and is always random if the foreman has no work to
// suggest. Use this kind unless a test needs one of the others. Six orders can fill a week. Fewer
// leave days and money over, and make a slow check cheaper.
pub fn mixed_season(seed: u32, skill: Skill, orders_per_week: Size = 6) -> List<Turn> {
  var season = Season(seed)
  while not season.is_over() {
    for _ in 0..orders_per_week {
      hint = if season.rng.chance(skill.hint_chance) {
        foreman.next_order(season.park)
      } else {
        none
      }

      if hint is none { season.play_at_random() } else { season.play(hint, is_hint: true) }
    }

    season.play(none)
  }

  season.turns
}

// The most random orders that a week can begin with.
pub type Meddling = Int where 0 <= it <= 6

// The foreman takes over partway through each week, and every hint is followed up to his next.
// That's what the rules about his care are about. Idle weeks at the start let wood rot until it
// sags.
pub fn meddled_season(seed: u32, meddling: Meddling, most_idle_weeks: Size = 0) -> List<Turn> {
  var season = Season(seed)
  for _ in 0..season.rng.between(0, most_idle_weeks) { season.play(none) }
  while not season.is_over() {
    for _ in 0..season.rng.between(0, meddling) { season.play_at_random() }
    while foreman.next_order(season.park) is some(hint) { season.play(hint, is_hint: true) }
    season.play(none, is_hint: true)
  }

  season.turns
}

// When this player takes no hint, they mostly guess right about the wood. So rides open with no
// inspection, and are only known from their openings. With more skill, more of them open on surveys
// that then go stale.
pub fn lucky_season(seed: u32, skill: Skill) -> List<Turn> {
  var season = Season(seed)
  while not season.is_over() {
    if season.rng.chance(skill.hint_chance) {
      season.play(foreman.next_order(season.park), is_hint: true)
    } else if season.rng.chance(0.85) {
      season.play(lucky_order(season.park))
    } else {
      season.play_at_random()
    }
  }

  season.turns
}

// What the foreman would do if he could see into the wood.
fn lucky_order(park: Park) -> Order? {
  var known = copy park
  for id in all_members { swap_wood(edit known, id, park.member(id).wood.inspected()) }

  foreman.next_order(known)
}

pub fn random_order(park: Park, edit rng: Rng) -> Order {
  id = all_members[rng.below(all_members.size)]
  sites = park.vines.stems.keys() + [Site.member(id)]
  orders: List<Order> = [
    :inspect(id.ride),
    :prop(id),
    :timber(id),
    :cut(sites[rng.below(sites.size)]),
  ]
  orders[rng.below(4)]
}

type Season { park: Park, rng: Rng, turns: List<Turn> = [] }

fn Season.new(seed: u32) -> Season {
  Season { park: Park(random.new(seed)), rng: random.new(seed) }
}

fn Season.is_over(self) -> Bool { @park.ending() is not none }

fn Season.play(edit self, order: Order?, is_hint: Bool = false) {
  turn = Turn { park: @park, order, is_hint }
  @park = turn.outcome()
  @turns.push(turn)
}

fn Season.play_at_random(edit self) {
  order = random_order(@park, edit @rng)
  @play(order)
}
