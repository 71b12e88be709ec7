// What's said of one service, both in the Trains table and in the exported list of pairs.
import ./plan { Plan }
import ./service { Service, Status }
import ./wording

pub data PairRow {
  old_number: Text?,
  new_number: Text?,
  line: Text,
  train: Text,
  change: Text,
  status: Status,
}

pub fn PairRow.new(service: Service, plan: Plan) -> PairRow {
  running = plan.running(service)
  PairRow {
    old_number: service.before?.number,
    new_number: running?.number else service.after?.number,
    line: service.latest().line,
    train: (running else service.latest()).title(),
    change: wording.difference(service.before, running),
    status: service.status(),
  }
}
