// What a phone link dials.

pub fn link_to(phone: Str) -> Href? { Href.tel(phone) }
