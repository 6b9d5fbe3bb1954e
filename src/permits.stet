// The tracks that the planner allows each siding to block.

pub type Permits { by_siding: Map<Text, Set<Text>> }
  // Of any two sidings, one keeps clear of all that could be on the other. That's what keeps their
  // trains apart.
  claim every siding: Text, track: Text { not (@allows(siding, track) and @allows(track, siding)) }

pub type Refusal = itself | repeated | mutual

pub fn Permits.new() -> Permits {
  claim every siding: Text, track: Text { not result.allows(siding, track) }

  Permits { by_siding: Map() }
}

pub fn Permits.is_empty(self) -> Bool { @by_siding.is_empty() }

pub fn Permits.allows(self, siding: Str, track: Str) -> Bool {
  @by_siding.get(siding) is some(tracks) and tracks.has(track)
}

pub fn Permits.grant(edit self, siding: Str, track: Str) {
  claim fails
    == (siding == track or (old self).allows(siding, track) or (old self).allows(track, siding))

  // It allows what was asked for, and nothing else.
  claim fails or every one: Text, other: Text {
    @allows(one, other) == ((old self).allows(one, other) or (one == siding and other == track))
  }

  if siding == track { fail Refusal.itself }
  if @allows(siding, track) { fail Refusal.repeated }
  if @allows(track, siding) { fail Refusal.mutual }
  @by_siding.get_or_insert(siding, Set()).add(track)
}
