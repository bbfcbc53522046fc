// What openings have shown of the wood, as a player might keep it on paper. It doesn't go by
// the game's own record of that.
import ../park { Order, Park }
import ../rides { MemberId, Ride, all_members }
import ./plain
import ./seasons { Turn }

pub data Notebook { park: Park, loads_borne: Map<MemberId, Int> = Map() }

pub fn Notebook.can_bear(self, id: MemberId) -> Int {
  max(@park.member(id).wood.survey?.at_least else 0, @loads_borne.get(id) else 0)
}

pub fn Notebook.is_known_to_be_sound(self, ride: Ride) -> Bool {
  loads = plain.loads_once_rebuilt(@park, ride)
  ride.member_ids().all(id => @park.member(id).is_standing() and loads[id.at] <= @can_bear(id))
}

pub fn Notebook.is_set_to_open(self, ride: Ride) -> Bool {
  plain.week(@park, ride).opens and @is_known_to_be_sound(ride)
}

fn Notebook.end_week(edit self) {
  for ride in Ride.all.filter(ride => plain.week(@park, ride).opens) {
    loads = plain.loads_once_rebuilt(@park, ride)
    for id in ride.member_ids() {
      @loads_borne[id] = max(@loads_borne.get(id) else 0, loads[id.at])
    }
  }

  sprouted = @park.end_week().sprouted
  for id, edit strength in @loads_borne {
    if @park.vines.has(:member(id)) and not sprouted.has(:member(id)) { strength -= 1 }
  }
}

// Gives an order, or ends the week if there's none.
pub fn Notebook.play(edit self, choice: Order?) {
  order = choice else return @end_week()
  _ = @park.carry_out(order) catch _ { return }
  if order is :timber(id) { @loads_borne[id] = 0 }
}

// The notebook before each of the turns. The game's own record has to agree with every one.
pub fn notebooks_for(turns: [Turn]) -> List<Notebook> {
  var notebook = Notebook { park: turns[0].park }, notebooks = List<Notebook>()
  for turn in turns {
    expect all_members.all(id => plain.can_bear(turn.park, id) == notebook.can_bear(id))
    notebooks.push(notebook)
    notebook.play(turn.order)
  }

  notebooks
}
