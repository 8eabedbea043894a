// A mapping team, and who is in it.
import json { Json }

pub type Name = Text where not it.is_blank() and it.size <= 200, "must have 1 to 200 bytes"

// A lead also manages the team's members and tablets.
pub type Role = lead | member
pub Role is Json

// `roles` is keyed by member id.
pub data Team { name: Name, founder: Text, roles: Map<Text, Role> }

pub fn Team.new(name: Name, founder: Str) -> Team {
  var roles = Map<Text, Role>()
  roles[founder] = :lead
  Team { name, founder, roles }
}

pub fn Team.has_lead(self) -> Bool { @roles.any((_, role) => role is :lead) }

pub fn Team.without(take self, member_id: Str) -> Team {
  // The rule about leaving a team calls this too, so it wouldn't notice a mistake here.
  claim result.name == old @name and result.founder == old @founder
  claim every id: Text {
    result.roles.get(id) == if id == member_id { none } else { (old @roles).get(id) }
  }

  var rest = self
  rest.roles.retain((id, _) => id != member_id)
  rest
}
