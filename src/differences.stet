// Finds the ways in which a rehearsal differs from a clean night, even if no input is at fault.

import ./alerts { is_all_excused }
import ./files { File }
import ./job { Job }
import ./rehearsal { CleanNight, Rehearsal }
import ./verdict_rules { has_no_other_destinations, has_same_files }
import ./world { Destination, Entry, World }

pub type Difference =
  | left_over(File)
  | lost(File)
  | changed(File)
  | unplanned(Destination)
  | never_finished(step: Text)

// Returns the differences in the order that the report lists them.
pub fn find_differences(job: Job, rehearsal: Rehearsal) -> List<Difference> {
  actual = rehearsal.last().world
  file_differences(rehearsal.clean, actual)
    + unplanned_deliveries(rehearsal.clean, actual)
    + unfinished_steps(job, rehearsal)
}

fn file_differences(clean: CleanNight, actual: World) -> List<Difference> {
  claim if result.is_empty() { has_same_files(clean, actual) }
  claim every difference in result { difference is not :unplanned(_) }

  retained = actual.file_list().filter_map(file => difference_in(file, actual.files[file], clean))
  lost = clean.world.files.keys().filter(file => not actual.files.has(file))
  retained + lost.sorted_by(file => file.sort_key()).map(file => Difference.lost(file))
}

fn difference_in(file: File, entry: Entry, clean: CleanNight) -> Difference? {
  planned = clean.world.files.get(file) else return :left_over(file)
  if planned.contents == entry.contents { none } else { :changed(file) }
}

fn unplanned_deliveries(clean: CleanNight, actual: World) -> List<Difference> {
  claim result.is_empty() == has_no_other_destinations(clean, actual)
  claim every difference in result {
    difference is :unplanned(destination) and not is_all_excused(clean, actual, destination)
  }

  actual.sent.filter_map((destination, _) => {
    if clean.world.sent.has(destination) or alerts.got_only_alerts(clean, actual, destination) {
      return none
    }

    Difference.unplanned(destination)
  })
}

// Finds the steps that return on a clean night, but didn't in any run of the rehearsal.
fn unfinished_steps(job: Job, rehearsal: Rehearsal) -> List<Difference> {
  job.steps
    .filter(
      step => rehearsal.clean.run.codes.has(step.name) and not rehearsal.has_finished(step.name)
    )
    .map(step => Difference.never_finished(step.name))
}
