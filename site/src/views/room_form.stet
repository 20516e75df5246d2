// The room's size, the stock of screens, and the level that counts as overheard.
import ../rules/floor { Floor, Limit, Room, ScreenCount, Side }
import ../state/document
import ../state/editing

fn side_of(meters: F64?) -> Side? { Side.of(try ((try meters) * 100.0).round().to_int()) }

pub view RoomForm() {
  live floor = document.saved.floor

  // The fields start afresh whenever these change elsewhere, as by an undo.
  <Fields key={(@floor.room, @floor.screens_owned, @floor.limit)} floor={@floor}/>
}

view Fields(floor: Floor) {
  var width: F64? = F64(floor.room.width) / 100.0
  var depth: F64? = F64(floor.room.depth) / 100.0
  var owned: ScreenCount? = floor.screens_owned
  var limit: Limit? = floor.limit

  live room = if (side_of(@width), side_of(@depth)) is (some(width), some(depth)) {
    some(Room { width, depth })
  } else {
    none
  }

  live is_complete = @room is not none and @owned is not none and @limit is not none
  live is_changed = @room != floor.room or @owned != floor.screens_owned or @limit != floor.limit

  fn save() {
    if (@room, @owned, @limit) is (some(room), some(owned), some(limit)) {
      editing.set_up(room, owned, limit)
    }
  }

  <form on.submit={save()}>
    <div class="fields">
      <SideField label="Width in meters" meters={edit @width}/>
      <SideField label="Depth in meters" meters={edit @depth}/>
      <div>
        <label>"Screens owned" <input inputmode="numeric" value={edit @owned}/></label>
        <small>"Count the {floor.screens.size} on the floor too."</small>
      </div>
      <div>
        <label>"Overheard from, in dB" <input inputmode="numeric" value={edit @limit}/></label>
        <small>"Lower it if callers complain about seats that show as quiet."</small>
      </div>
    </div>
    <button disabled={not (@is_complete and @is_changed)}>"Save room"</button>
  </form>
}

view SideField(label: Str, edit meters: F64?) {
  live is_wrong = side_of(@meters) is none

  <div>
    <label>
      {label} <input inputmode="decimal" aria-invalid={@is_wrong} value={edit @meters}/>
    </label>
    <small class.danger={@is_wrong}>"From 3 to 50."</small>
  </div>
}
