// The stored data, and the rules that every change to it has to follow.
import json { Json }
import server/saved_state { Tx }
import server/store
import ./shelter { Name, Room, Shelter }

// Coordinators are the server library's staff. Everyone else has a Role, or no rights at all.
pub const coordinator_role = 1

// An outreach team is known by its name, and a shelter by its id.
pub type Role = outreach(Name) | shelter(Text)
pub Role is Json

// A shelter's id, and the name of one of its rooms.
pub type RoomKey = (Text, Text)

pub type State {
  pub roles: store.Table<Text, Role> = store.Table(),  // by member id
  pub shelters: store.Table<Text, Shelter> = store.Table(),
  pub rooms: store.Table<RoomKey, Room> = store.Table(),
}

pub State is store.Tables

pub const database = saved_state.Database<State>.new()

pub State is saved_state.Stored {
  keeps_members = true

  fn rules(before: State, after: State, edit tx: Tx) {
    // A new table won't compile until it's listed here.
    State { roles, shelters, rooms } = after

    is_coordinator = tx.role >= coordinator_role
    tx.guard_rule(
      "only a coordinator gives or takes a role",
      is_coordinator or roles.all_changes(before.roles, (_, _, _) => false),
    )

    tx.guard_rule(
      "a city has at most 100 shelters",
      shelters.size() <= 100,
      message: "A city can have at most 100 shelters.",
    )

    tx.guard_rule(
      "a shelter has at most 50 rooms",
      rooms.all_changes(before.rooms, ((id, _), _, _) => rooms.count_under(id) <= 50),
      message: "A shelter can have at most 50 rooms.",
    )
  }
}
