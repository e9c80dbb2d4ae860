// The order in which ribbon colors are used.
import ./calendar { Week }
import ./units { Name }

pub type Colors = List<Name> where 1 <= it.size <= 53 and Set.of(it).size == it.size

// The first color marks the first week, and the colors start again when they run out.
pub data Rotation { first_week: Week, colors: Colors }

pub fn Rotation.color_of(self, week: Week) -> Name {
  require week.number >= @first_week.number

  @colors[(week.number - @first_week.number) % @colors.size]
}
