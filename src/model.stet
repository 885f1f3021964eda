// The rows that the server saves. A form shows the message that follows each `where`.
import ./roles { Role }

// ## People

pub type Name = Text
  where not it.is_blank() and it.char_count() <= 100, "Enter a name of up to 100 characters."

pub type Constituency = Text where it.char_count() <= 100, "Keep it to 100 characters."

// How a person is named on a paper.
pub data Profile { name: Name, constituency: Constituency = "" }

// `role` and `has_left` follow the person's account, so that the rules can read them.
pub data Person { profile: Profile, role: Role, has_left: Bool = false }

pub fn Person.is_serving_member(self) -> Bool { @role is :member and not @has_left }

// ## Ministers

pub type Office = Text
  where not it.is_blank() and it.char_count() <= 100, "Enter an office of up to 100 characters."

// An office, such as Minister for Health, and whoever holds it.
pub data Post { office: Office, holder: Name }

pub data Minister { post: Post, is_retired: Bool = false }
