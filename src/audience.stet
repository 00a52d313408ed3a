// Who reads the notes, and the conditions that choose among them.

pub table Platform | title: Str {
  windows          | "Windows"
  mac              | "Mac"
  linux            | "Linux"
}

pub type Channel = stable | beta

pub table Audience | platform: Platform | channel: Channel {
  windows_stable   | :windows           | :stable
  windows_beta     | :windows           | :beta
  mac_stable       | :mac               | :stable
  mac_beta         | :mac               | :beta
  linux_stable     | :linux             | :stable
  linux_beta       | :linux             | :beta
}

pub fn Audience.title(self) -> Text { "{@platform.title} {@channel.name}" }

// A set of audiences. A condition is just the set for which it holds.
pub type Audiences { members: [Bool; 6] }

pub fn Audiences.matching(holds: fn(Audience) -> Bool) -> Audiences {
  Audiences {
    members: [
      holds(:windows_stable),
      holds(:windows_beta),
      holds(:mac_stable),
      holds(:mac_beta),
      holds(:linux_stable),
      holds(:linux_beta),
    ],
  }
}

pub const everyone = Audiences { members: [true; 6] }
pub const nobody = Audiences { members: [false; 6] }

pub fn Audiences.only(audience: Audience) -> Audiences {
  claim every other: Audience { result.has(other) == (other == audience) }

  Audiences.matching(other => other == audience)
}

pub fn Audiences.on(platform: Platform) -> Audiences {
  Audiences.matching(audience => audience.platform == platform)
}

pub fn Audiences.of(channel: Channel) -> Audiences {
  Audiences.matching(audience => audience.channel == channel)
}

pub fn Audiences.has(self, audience: Audience) -> Bool { @members[Int(audience)] }

pub fn Audiences.count(self) -> Size { @members.count(is_member => is_member) }

pub fn Audiences.has_all(self, other: Audiences) -> Bool { other.without(self) == nobody }

pub fn Audiences.union(self, other: Audiences) -> Audiences {
  Audiences.matching(audience => @has(audience) or other.has(audience))
}

pub fn Audiences.intersection(self, other: Audiences) -> Audiences {
  Audiences.matching(audience => @has(audience) and other.has(audience))
}

pub fn Audiences.without(self, other: Audiences) -> Audiences {
  Audiences.matching(audience => @has(audience) and not other.has(audience))
}

pub fn Audiences.opposite(self) -> Audiences {
  claim every audience: Audience { result.has(audience) != @has(audience) }

  Audiences.matching(audience => not @has(audience))
}

// A set that has a name of its own.
data Group { name: Text, members: Audiences }

// Larger groups come first, so that a condition is spelled with few of them.
const groups: List<Group> = [Group { name: "everyone", members: everyone }]
  + Channel.all.map(channel => Group { name: channel.name, members: Audiences.of(channel) })
  + Platform.all.map(platform => Group { name: platform.name, members: Audiences.on(platform) })
  + Audience.all.map(audience => Group {
    name: audience.title().lower_ascii(),
    members: Audiences.only(audience),
  })
  + [Group { name: "nobody", members: nobody }]

fn name_of(members: Audiences) -> Text? {
  groups.first_where(group => group.members == members)?.name
}

fn group_named(words: [Str]) -> Audiences? {
  name = words.join(" ")
  groups.first_where(group => group.name == name)?.members
}

// Spells the condition, as in "mac", "not linux beta" or "beta, windows".
pub fn Audiences.spelling(self) -> Text {
  if name_of(self) is some(name) { return name }
  if name_of(@opposite()) is some(name) { return "not {name}" }

  var names = List<Text>(), covered = nobody
  for group in groups {
    if @has_all(group.members) and not covered.has_all(group.members) {
      names.push(group.name)
      covered = covered.union(group.members)
    }
  }

  names.join(", ")
}

// Reads a list of groups, or "not" and one group. "not mac, linux" could mean two things, so it's
// refused.
pub fn parse_condition(text: Str) -> Audiences? {
  lower = text.lower_ascii()
  words = lower.words().list()
  if words is ["not", ..] { return (try group_named(words[1..])).opposite() }

  var members = nobody
  for part in lower.split(',') {
    members = members.union(try group_named(part.words().list()))
  }

  members
}
