// The shopping app's screens, which product managers list.
import calls
import unicode
import server/backend { Tx }
import ../share/board { Area, Name, ScreenId }
import ./access
import ./state { State }

pub data ScreenDetails { name: Name, area: Area = "" }

export mutation add(edit db: State, edit tx: Tx, details: ScreenDetails) -> ScreenId {
  access.check_may_plan(tx)
  id = ScreenId(tx.new_id())
  save(edit db, id, details)
  id
}

fn save(edit db: State, id: ScreenId, details: ScreenDetails) {
  namesake = db.screens.find(it => it.name, unicode.name_key(details.name))
  if namesake is some((other_id, other)) and other_id != id {
    fail calls.invalid("There's already a screen called “{other.name}”.", field: "name")
  }

  area = Area.of(unicode.trim(details.area)) else panic("trimming only makes it shorter")
  db.screens.put(id, state.Screen { name: details.name, area })
}
