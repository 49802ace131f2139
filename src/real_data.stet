// Real data is an input file, or the data from a step that returns on a clean night. It's never
// excused as an alert, and it's all that counts in the files and destinations that aren't results.
// The rest comes from steps that a clean night skips, such as an alert or a dump.
part of rehearsal

pub spec fn is_real_data(input: Input, clean: CleanNight) -> Bool {
  match input {
    :initial(_) | :arrived(_, _) => true
    :made_by(step) => clean.run.codes.has(step)
  }
}

pub fn CleanNight.is_real_data(self, input: Input) -> Bool {
  claim result == is_real_data(input, self)

  :made_by(step) = input else return true
  @run.codes.has(step)
}
