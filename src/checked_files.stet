// Works out which of a clean night's files the verdict checks, and which of the rehearsal's files
// stands for each.

import ./files { File, Generations, Name, count_newer }
import ./rehearsal { CleanNight }
import ./verdict_rules { has_result_name, has_same_files, is_current, stands_for }
import ./world { World }

// `results` are the files that the clean run wrote and retained. `others` are the clean night's
// plain files and current generations that don't have a result's name. Both are in order of name.
pub data CheckedFiles { results: List<CheckedFile>, others: List<CheckedFile> }

// `name` is what the next job would call this file of a clean night, and `found` is the file that
// this name means after the rehearsal.
pub data CheckedFile { file: File, name: Name, found: File? }

// No result file is left out, and a file that's found for one stands for it.
pub spec fn are_result_files(results: [CheckedFile], clean: CleanNight, actual: World) -> Bool {
  (every file, entry in clean.produced.files {
    if entry.origin is :written(_) {
      any each in results { each.file == file }
    }
  })
    and every each in results {
      if each.found is some(found) { stands_for(found, actual, each.file, clean) }
    }
}

// None of the other files is left out, and each finds just the file that stands for it.
pub spec fn are_other_files(others: [CheckedFile], clean: CleanNight, actual: World) -> Bool {
  (every file, _ in clean.world.files {
    if is_current(file, clean.world) and not has_result_name(file, clean) {
      any each in others { each.file == file }
    }
  }) and every each in others { is_found_exactly(each, clean, actual) }
}

spec fn is_found_exactly(checked: CheckedFile, clean: CleanNight, actual: World) -> Bool {
  (every file, _ in actual.files {
    stands_for(file, actual, checked.file, clean) == (checked.found == file)
  }) and if has_same_files(clean, actual) { checked.found == checked.file }
}

pub fn of(clean: CleanNight, actual: World) -> CheckedFiles {
  claim are_result_files(result.results, clean, actual)
  claim are_other_files(result.others, clean, actual)

  clean_generations = clean.world.generations()
  generations = actual.generations()
  var results = List<CheckedFile>(), others = List<CheckedFile>(), result_names = Set<Name>()
  produced = clean.produced.file_list()
  for at, file in produced {
    invariant every done in produced[..at] {
      if clean.produced.files[done].origin is :written(_) {
        any each in results { each.file == done }
      }
    }

    invariant every each in results {
      if each.found is some(found) { stands_for(found, actual, each.file, clean) }
    }

    invariant every name in result_names {
      any result, entry in clean.produced.files {
        entry.origin is :written(_) and name == name_for_next_job(result, clean_generations)
      }
    }

    if clean.produced.files[file].origin is not :written(_) { continue }

    name = name_for_next_job(file, clean_generations)
    found = file_named(name, generations, actual)
    if name is :relative(group, offset) and found is some(:generation(_, number)) {
      proof files.previous_counts_back(actual.files.keys(), group, offset, number)
    }

    prove if found is some(each) { stands_for(each, actual, file, clean) }
    result_names.add(name)
    results.push(CheckedFile { file, name, found })
  }

  retained = clean.world.file_list()
  for at, file in retained {
    invariant every done in retained[..at] {
      if is_current(done, clean.world) and not has_result_name(done, clean) {
        any each in others { each.file == done }
      }
    }

    invariant every each in others { is_found_exactly(each, clean, actual) }

    name = name_for_next_job(file, clean_generations)
    prove (name is :exact(_) | :relative(_, 0)) == is_current(file, clean.world)
    prove if result_names.has(name) { has_result_name(file, clean) }
    if name is not :exact(_) | :relative(_, 0) or result_names.has(name) { continue }

    proof finds_current(file, name, clean, actual)
    others.push(CheckedFile { file, name, found: file_named(name, generations, actual) })
  }

  CheckedFiles { results, others }
}

fn name_for_next_job(file: File, generations: Generations) -> Name {
  :generation(group, number) = file else return :exact(file)
  :relative(group, -generations.newer_than(group, number))
}

fn file_named(name: Name, generations: Generations, world: World) -> File? {
  generations.resolve(name).first_where(file => world.files.has(file))
}

// A plain name or `(0)` finds just the file that stands for a clean night's, and that's the very
// same file if the two nights left the same ones.
proof fn finds_current(file: File, name: Name, clean: CleanNight, actual: World) {
  require clean.world.files.has(file), is_current(file, clean.world)
  require name == if file is :generation(group, _) { :relative(group, 0) } else { :exact(file) }

  spec meant = actual.generations().resolve(name)
  claim every found, _ in actual.files {
    stands_for(found, actual, file, clean) == meant.has(found)
  }

  claim if has_same_files(clean, actual) { meant == [file] }

  if file is :generation(group, number) {
    files.current_is_newest(actual.files.keys(), group, 0)
    prove every other: Int {
      if clean.world.files.has(:generation(group, other)) { other <= number }
    }

    prove every other: Int {
      if actual.files.has(:generation(group, other)) {
        meant is [:generation(_, newest)]
          and other <= newest
          and actual.files.has(:generation(group, newest))
          and (count_newer(actual.files.keys(), group, other) == 0) == (other == newest)
      }
    }
  }
}
