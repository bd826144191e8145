// A founded family as the part of a link that follows the "#", which no server is sent.
import bytes { Bytes }
import codec
import ./charter { Charter, Founding }

const lead = "family="

// A link lasts as long as anyone keeps it, so this is a saved type.
data Parcel { founding: Founding }
Parcel is Bytes

pub fn fragment_for(founding: Founding) -> Text {
  lead + codec.base64_url(bytes.encode(Parcel { founding }))
}

// Whether the fragment was meant to have a family, however much of its end it has lost.
pub fn is_meant_as_link(fragment: Str) -> Bool {
  not fragment.is_empty() and (fragment.starts_with(lead) or lead.starts_with(fragment))
}

// Gives none if the link is damaged, or its family breaks a rule.
pub fn charter_in(fragment: Str) -> Charter? { Charter.granted(try founding_in(fragment)) }

fn founding_in(fragment: Str) -> Founding? {
  code = try fragment.strip_prefix(lead)
  bytes.try_decode<Parcel>(try codec.from_base64_exact(code, codec.base64_url_safe))?.founding
}

// Everyone who has the link has the very family that was sent.
pub proof fn link_reads_back(founding: Founding) {
  claim founding_in(fragment_for(founding)) == founding
}
