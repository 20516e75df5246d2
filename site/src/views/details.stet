// The tabs below the plan.
import widgets/tabs
import ./room_form { RoomForm }
import ./roster_editor { RosterEditor }
import ./seat_table { SeatTable }

table Section | title: Str {
  seats       | "Worst neighbors"
  roster      | "Roster and shifts"
  room        | "Room and screens"
}

pub view Details() {
  var section = Section.seats

  <section class="panel">
    <tabs.Tabs
      id="details"
      aria-label="Details"
      items={Section.all}
      selected={@section}
      on.select={@section = value}
    >
      view label(tab) { {tab.title} }
    </tabs.Tabs>
    <tabs.Panel id="details">
      match @section {
        :seats => <SeatTable/>
        :roster => <RosterEditor/>
        :room => <RoomForm/>
      }
    </tabs.Panel>
  </section>
}
