// Any mix of appends, commands and power cuts, against the model in src/cells.tests.
import server/scenarios { power_loss, read_file, run_command, write_file }
import ../cells { Kind, Model, Places, View }
import ../main { append, describe, interrupt_at, original_command, with_log }
import ../samples { forest_sample, wrong_sample }

type Number = Int where 1 <= it <= 6
type Operation = Int where 1 <= it <= 100
type Job = repair(Places) | restore_fitting(Places) | restore_typed(Number) | dismiss(Number)

// The logger writes, and then a job is run, which a power cut may end at one of its file
// operations.
data Visit { writes: Writes, job: Job, power_cut: Operation? }

type Writes = List<Kind> where it.size <= 3
type Visits = List<Visit> where it.size <= 12

fn view() -> View {
  View {
    log: read_file("data/log") else panic("there's no log"),
    pending: run_command("pending two.json data/log").stdout,
    original: run_command(original_command).stdout,
  }
}

// Does the job in the model. Returns its command, and what that prints unless it's a repair.
fn foretell(edit model: Model, job: Job) -> (Text, Text?) {
  is_refused = match job {
    :restore_fitting(places) =>
      run_command("repair {places}.json data/log --dry-run").exit_code != 0
    :restore_typed(_) => run_command("repair two.json data/log --dry-run").exit_code != 0
    :repair(_) | :dismiss(_) => false
  }

  match job {
    :repair(places) => {
      model.repair(places)
      ("repair {places}.json data/log --force", none)
    }
    :restore_fitting(places) => (
      "restore {places}.json data/log --fitting",
      if is_refused { "" } else { model.restore_fitting(places) },
    )
    :restore_typed(number) => (
      "restore two.json data/log {number}",
      if is_refused { "" } else { model.restore(number, :blank) },
    )
    :dismiss(number) => ("dismiss data/log {number}", model.dismiss(number))
  }
}

fn check_visits(visits: [Visit], rotates_at: u8) {
  with_log(Model.new().view().log, () => {
    describe("two.json", forest_sample)
    describe("three.json", wrong_sample)
    var model = Model.new()
    for index, visit in visits {
      if index > 0 and index == Int(rotates_at) % 24 {
        model.rotate(has_side_file: read_file("data/log.removed") is not none)
        write_file("data/log", model.view().log)
      }

      for kind in visit.writes { append(model.write(kind)) }
      before = model
      input = if visit.job is :restore_typed(number) { model.blank_for(number) } else { "" }
      (command, printed) = foretell(edit model, visit.job)
      (result, cut) = interrupt_at(visit.power_cut else 1000, command, input, () => power_loss())
      if cut is none {
        expect result.exit_code == if printed == "" { 1 } else { 0 }
        if printed is some(text) { expect result.stdout == text }
      } else if view() == before.view() {
        model = copy before
      }

      expect view() == model.view()
    }
  })
}

test "any mix of appends, jobs and power cuts does what the model does" (
  visits: Visits,
  rotates_at: u8,
) with scenarios {
  check_visits(visits, rotates_at)
}

test "so does a rotation just after a power cut in the first repair" with scenarios {
  crashing = Visit { writes: [:stump, :nan], job: :repair(:two), power_cut: each(1..=100) }
  check_visits([crashing, Visit { writes: [:nan], job: :repair(:two), power_cut: none }], 1)
}
