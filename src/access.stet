// Who is calling, and which rows they may reach. The service is for one team, so everyone who's
// signed in may read everything. What they may change is narrowed here.
import json { Json }
import sql
import server/tables

// In order of rank, since the library knows a role by its number. Each includes those before it.
pub type Role = responder | operator | admin
pub Role is Json

// The first admin ranks above all of these.
pub table role_at(rank: Int) -> Role {
  0    => :responder
  1    => :operator
  else => :admin
}

pub type People {}

People is tables.Shared {
  name = "person"
  fixed = ["id", "email"]
}

pub fn people() -> sql.Writable<People, sql.Everyone> { People.rows() }
