// The plan of the week, in which the villagers need their oracle less each day.
import ./reading { Day }

// A visit or a reading at home has the number of the trouble that it's about.
pub type Happening = prologue | visit(Int) | home(Int) | evening | farewell | handbook

pub data Turn { day: Day, happening: Happening }

type Venue = hut | home

table venues(day: Day) -> List<Venue> {
  :monday or :tuesday     => [:hut, :hut, :hut]
  :wednesday or :thursday => [:hut, :home, :hut]
  :friday                 => [:home, :hut, :hut]
  :saturday               => [:home, :hut, :home]
  :sunday                 => [:home, :home, :home]
}

pub const turns = plan()

fn plan() -> List<Turn> {
  var planned: List<Turn> = [Turn { day: :monday, happening: :prologue }], trouble = 0
  for day in Day.all {
    for venue in venues(day) {
      happening: Happening = if venue == :hut { :visit(trouble) } else { :home(trouble) }
      planned.push(Turn { day, happening })
      trouble += 1
    }

    planned.push(Turn { day, happening: if day == :sunday { :farewell } else { :evening } })
  }

  planned + [Turn { day: :sunday, happening: :handbook }]
}
