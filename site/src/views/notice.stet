// Warns of the rooms that held objects but have no readings.
import ../records
import ../unmeasured { Unmeasured, unmeasured_rooms }
import ../wording { full_room_name }

// Any more than this are folded away, to keep the notice short.
const most_shown = 4

live rooms = unmeasured_rooms(records.museum)

pub view Notice() {
  if @rooms.is_empty() { return }

  shown = min(@rooms.size, most_shown)

  <section class="alert warning notice" role="status" aria-label="Rooms with no readings">
    <p>
      <b>"{@rooms.size.with_noun("room has", "rooms have")} no readings, "</b>
      "so every hour spent there is unknown. Check for a slip in a name."
    </p>
    <RoomList rooms={@rooms[..shown]}/>
    if shown < @rooms.size {
      <details>
        <summary>"{(@rooms.size - shown).with_commas()} more"</summary>
        <RoomList rooms={@rooms[shown..]}/>
      </details>
    }
  </section>
}

view RoomList(rooms: List<Unmeasured>) {
  <ul>
    for named in rooms {
      name = full_room_name(records.museum.rooms[named.room])
      <li>"{name} held {named.objects.with_noun("object", "objects")}"</li>
    }
  </ul>
}
