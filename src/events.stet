// What a document can say happened, and whom that shows to have owned or held the object.

// What a name can be to the object. A location is the country that it was in, and a venue is where
// it was published or seen.
pub type Role = owner | holder | location | venue

// The two sides of a deal. A side is none if the document doesn't name it.
pub data Parties { giver: Text?, receiver: Text? }

pub type Manner = sale | gift | bequest

pub type Event =
  | owner(Text)
  | holder(Text)
  | transfer(Manner, Parties)
  | loan(Parties)
  | location(Text)
  | publication(Text)
  | sighting(Text)

fn listed(name: Text?) -> List<Text> {
  if name is some(known) { [known] } else { [] }
}

// README.md's table of what each kind of mention is evidence for.
pub spec fn Event.shows(self, name: Text, role: Role) -> Bool {
  match self {
    :owner(who) => role == :owner and who == name
    :holder(who) => role == :holder and who == name
    :transfer(_, sides) => role == :owner and (sides.giver == name or sides.receiver == name)
    :loan(sides) => role == :holder and sides.receiver == name
    :location(country) => role == :location and country == name
    :publication(place) | :sighting(place) => role == :venue and place == name
  }
}

// The names that this event is evidence for in a role. A sale needn't move the object, and a
// lender needn't own it.
pub fn Event.names(self, role: Role) -> List<Text> {
  // A loan never makes anyone an owner, not even the lender.
  claim if self is :loan(_) and role == :owner { result.is_empty() }

  // The owners are just the one stated, or the two sides of a transfer.
  claim if role == :owner {
    every name: Text { result.has(name) == @has_owner(name) }
  }

  claim every name: Text { result.has(name) == @shows(name, role) }

  match (self, role) {
    (:owner(name), :owner) | (:holder(name), :holder) | (:location(name), :location) => [name]
    (:transfer(_, parties), :owner) => listed(parties.giver) + listed(parties.receiver)
    (:loan(parties), :holder) => listed(parties.receiver)
    (:publication(name), :venue) | (:sighting(name), :venue) => [name]
    else => []
  }
}

pub spec fn Event.shows_nobody(self) -> Bool {
  every role: Role {
    every name: Text { not @shows(name, role) }
  }
}

pub fn Event.names_nobody(self) -> Bool {
  claim result == @shows_nobody()

  Role.all.all(role => @names(role).is_empty())
}

// Whether this shows someone other than `name` in a role that only one can have at a time.
pub fn Event.shows_rival(self, name: Str, role: Role) -> Bool {
  match role {
    :owner if self is :transfer(_, _) => true  // Even if the other side is unnamed.
    :holder if self is :loan(parties) and parties.giver == name => true  // Or the borrower is.
    :owner | :holder | :location => @names(role).any(other => other != name)
    :venue => false
  }
}

pub fn Event.former_owner(self) -> Str? {
  :transfer(_, parties) = self else return none
  try parties.giver
}

pub fn Event.new_owner(self) -> Str? {
  :transfer(_, parties) = self else return none
  try parties.receiver
}

pub fn Event.lender(self) -> Str? {
  :loan(parties) = self else return none
  try parties.giver
}

pub fn Event.has_owner(self, name: Str) -> Bool {
  if self is :owner(owner) {
    owner == name
  } else {
    @former_owner() == name or @new_owner() == name
  }
}

fn Parties.implies(self, other: Parties) -> Bool {
  (other.giver is none or other.giver == @giver)
    and (other.receiver is none or other.receiver == @receiver)
}

// Whether `other` adds nothing to this, as "owner: Bo" adds nothing to a sale to Bo.
pub fn Event.implies(self, other: Event) -> Bool {
  match other {
    :owner(name) => @has_owner(name)
    :holder(name) => @names(:holder).has(name)
    :transfer(manner, sides) =>
      self is :transfer(own_manner, own) and own_manner == manner and own.implies(sides)
    :loan(sides) => self is :loan(own) and own.implies(sides)
    :location(_) | :publication(_) | :sighting(_) => self == other
  }
}

fn Parties.label(self) -> Text { "{@giver else "?"} -> {@receiver else "?"}" }

// The event as a dossier spells it.
pub fn Event.label(self) -> Text {
  match self {
    :owner(name) => "owner: {name}"
    :holder(name) => "holder: {name}"
    :transfer(manner, parties) => "{manner.name}: {parties.label()}"
    :loan(parties) => "loan: {parties.label()}"
    :location(country) => "location: {country}"
    :publication(name) => "publication: {name}"
    :sighting(name) => "sighting: {name}"
  }
}

test "a sale is evidence of ownership alone, and a loan of custody alone" {
  parties = Parties { giver: "Ana", receiver: "Bo" }
  expect Role.all.map(role => Event.transfer(:sale, parties).names(role).join(" "))
    == ["Ana Bo", "", "", ""]
  expect Role.all.map(role => Event.loan(parties).names(role).join(" ")) == ["", "Bo", "", ""]
}

expect Role.all.map(role => Event.location("Italy").names(role).join(" ")) == ["", "", "Italy", ""]
