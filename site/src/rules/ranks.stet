// Who stands where in the column. Lengths are in centimeters.

pub const most_members = 96
pub const most_files = 8

pub type Files = Int where 1 <= it <= most_files
pub type Spacing = Int where 60 <= it <= 200
pub type StrideLimit = Int where 20 <= it <= 150
pub type Members = List<Member> where 1 <= it.size <= most_members

// A member who has stated no limit is never flagged.
pub data Member { name: Text, limit: StrideLimit? = none }

// The members fill the front rank from left to right, and then each rank behind it. `interval` is
// from one file to the next, and `distance` from one rank to the next.
pub data Ranks { members: Members, files: Files, interval: Spacing, distance: Spacing }

// Where someone is, measured along the route and then across it, to the right of its middle.
pub data Station { along: Int, across: Int }

pub fn Ranks.rank_of(self, member: Size) -> Size { member / @files }
pub fn Ranks.file_of(self, member: Size) -> Size { member % @files }
pub fn Ranks.rank_count(self) -> Size { @rank_of(@members.size - 1) + 1 }
pub fn Ranks.length(self) -> Int { (@rank_count() - 1) * @distance }
pub fn Ranks.width(self) -> Int { (@abreast() - 1) * @interval }

// How many stand in the front rank. A file with nobody in it takes up no room.
pub fn Ranks.abreast(self) -> Size { min(@files, @members.size) }

// A member's station once the front rank has gone this far. Every rank follows in the front rank's
// path, so each wheels on the same spot.
pub fn Ranks.station(self, member: Size, traveled: Int) -> Station {
  claim result.along == traveled - member / @files * @distance
  claim result.across
    == member % @files * @interval - (min(@files, @members.size) - 1) * @interval / 2

  Station {
    along: traveled - @rank_of(member) * @distance,
    across: @file_of(member) * @interval - @width() / 2,
  }
}

// How far each file is to the right of the middle.
pub fn Ranks.file_offsets(self) -> List<Int> {
  List.filled_by(@abreast(), member => @station(member, 0).across)
}

// However far the column has gone, everyone is level with their neighbor in the rank, and is
// covered off behind the one in front.
pub proof fn places_are_kept(ranks: Ranks, member: Size, traveled: u32) {
  require member < ranks.members.size

  spec own = ranks.station(member, traveled)
  claim own.across == ranks.station(member, 0).across
  claim if ranks.file_of(member) > 0 {
    left = ranks.station(member - 1, traveled)
    own.along == left.along and own.across == left.across + ranks.interval
  }

  claim if member >= ranks.files {
    ahead = ranks.station(member - ranks.files, traveled)
    own.across == ahead.across and own.along == ahead.along - ranks.distance
  }
}

pub fn Ranks.place_name(self, member: Size) -> Text {
  claim result == "Rank {member / @files + 1}, file {member % @files + 1}"

  "Rank {@rank_of(member) + 1}, file {@file_of(member) + 1}"
}

// Someone whose name hasn't been filled in goes by their place.
pub fn Ranks.goes_by_place(self, member: Size) -> Bool { @members[member].name.trim().is_blank() }

pub fn Ranks.name_of(self, member: Size) -> Text {
  require member < @members.size

  spec given = @members[member].name.trim()
  claim if given.is_blank() { result == @place_name(member) } else { result == given }
  claim not result.is_blank()

  if @goes_by_place(member) { @place_name(member) } else { @members[member].name.trim() }
}

pub fn Ranks.is_within_limit(self, member: Size, stride: Int) -> Bool {
  require member < @members.size
  claim result == not (@members[member].limit is some(limit) and stride > limit)

  stride <= (@members[member].limit else stride)
}
