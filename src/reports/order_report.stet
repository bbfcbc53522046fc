// The reply to an order, whether it's refused, carried out or only traced.
import ../park { Order, Park, Refusal }
import ../screens
import ../vines { Site }
import ./warnings

pub fn refusal(reason: Refusal) -> Text {
  match reason {
    :nothing_to_learn(ride) => "An inspection of the {ride.title} would tell you nothing new."
    :no_stem(site) => "There's no living stem at {site.label()}."
    :is_down(id) => "{id.label()} is down, so there's nothing to prop. It needs new timber."
    :has_prop(id) => "{id.label()} has a prop already."
    :vine_in_the_way(id) => "There's a vine around {id.label()}. Cut that first."
    :nothing_to_rest_on(id) => "{id.label()} has nothing to rest on. Rebuild from the ground up."
    :as_strong_as_new(id) => "{id.label()} is already as strong as new timber."
    :too_few_days(job) =>
      "That takes {job.days.with_noun("day", "days")}, and too little of the week is left."
    :too_little_cash(job) => "That costs ${job.dollars}, which is more than you have."
  }
}

// What the crew did, what came of it, and the money and days that are left.
pub fn work_done(before: Park, after: Park, order: Order, withered: [Site]) -> List<Text> {
  lines: List<Text> = match order {
    :inspect(ride) =>
      ["The crew taps its way over the {ride.title}.", ""] + screens.look(after, ride) + [""]
    :cut(site) => ["The crew saws through the stem at {site.label()}."]
      + warnings.effects_of_cut(after.frames, after.vines, site, withered)
    :prop(id) => ["The crew wedges a prop under {id.label()}."]
    :timber(id) => [
      "The crew fits new timber at {id.label()}, of strength {after.member(id).wood.strength}.",
    ] + warnings.effects_of_timber(before, after, id)
  }

  lines + ["You have {screens.purse(after)}."]
}

pub fn preview_of_cut(park: Park, site: Site) -> List<Text> {
  if not park.vines.has(site) { return [refusal(:no_stem(site))] }

  var left = copy park.vines
  withered = left.sever([site])
  days = park.job_for(:cut(site)).days.with_noun("day", "days")
  ["If the crew spends {days} cutting {site.label()}:"]
    + warnings.effects_of_cut(park.frames, left, site, withered)
}
