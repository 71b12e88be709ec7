// Trains, arranged for finding one by its id.
import ./train { Train }

pub type Roster { pub readonly trains: [Train], positions: Map<Text, Int> }
  claim every id, at in @positions { 0 <= at < @trains.size and @trains[at].id == id }
  claim @trains.all_distinct(it => it.id) and @trains.all(it => @positions.has(it.id))

pub fn Roster.new(trains: [Train]) -> Roster {
  proved require trains.all_distinct(it => it.id)
  claim result.trains == trains

  var positions = Map<Text, Int>()
  for at, train in trains { positions[train.id] = at }
  Roster { trains, positions }
}

pub fn Roster.train(self, id: Str) -> read Train? {
  claim result == @trains.first_where(it => it.id == id)

  @trains.get(try @positions.get(id))
}
