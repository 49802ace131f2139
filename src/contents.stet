// What a file holds. A rehearsal has no records, so it counts how many times each input has
// flowed into the file.

import big { Nat }
import ./files { File }

// Data that entered the night from outside.
pub type Input =
  | initial(File)
  | arrived(File, before_run: Int)
  | made_by(step: Text)  // a step that reads nothing, or an update

pub Input is Shown {
  fn text(self) -> Text {
    match self {
      :initial(file) => "{file}"
      :arrived(file, before_run) => "{file} (arrived before run {before_run})"
      :made_by(step) => "the data from step {step}"
    }
  }
}

fn Input.sort_key(self) -> (Int, (Str, Int)) {
  match self {
    :initial(file) => (0, file.sort_key())
    :arrived(file, before_run) => (before_run, file.sort_key())
    :made_by(step) => (Int.max_value(), (step, 0))
  }
}

// A partial copy is what a crashed step left: some of the input, and nobody knows how much.
// The counts are unbounded because they double each time that a job splits and merges its data.
pub data Copies { whole: Nat, partial: Nat }

pub fn Copies.of(whole: u64, partial: u64 = 0) -> Copies {
  Copies { whole: Nat.from_u64(whole), partial: Nat.from_u64(partial) }
}

pub fn Copies.total(self) -> Nat { @whole.add(@partial) }

pub Copies is Shown {
  fn text(self) -> Text {
    match (@whole.is_zero(), @partial.is_zero()) {
      (true, true) => "not at all"
      (false, true) => times(@whole)
      (true, false) => "{times(@partial)} in part"
      (false, false) => "{times(@whole)} in full and {times(@partial)} in part"
    }
  }
}

fn times(count: Nat) -> Text {
  match count.to_u64() {
    some(1) => "once"
    some(2) => "twice"
    else => "{count} times"
  }
}

pub data Contents { copies: Map<Input, Copies> = Map() }

pub type Extent = whole | partial

pub spec fn Contents.count(self, input: Input, extent: Extent) -> Int {
  copies = @copies.get(input) else return 0
  if extent is :whole { copies.whole.value() } else { copies.partial.value() }
}

pub fn Contents.only(input: Input) -> Contents {
  claim every other: Input, extent: Extent {
    result.count(other, extent) == Int(other == input and extent is :whole)
  }

  Contents { copies: Map.of_pairs([(input, Copies.of(1))]) }
}

pub fn Contents.copies_of(self, input: Input) -> Copies {
  claim result.whole.value() == @count(input, :whole)
  claim result.partial.value() == @count(input, :partial)

  @copies.get(input) else Copies.of(0)
}

pub fn Contents.is_empty(self) -> Bool {
  claim result == every input: Input { @count(input, :whole) == 0 and @count(input, :partial) == 0 }

  @copies.all((_, held) => held.total().is_zero())
}

pub fn Contents.inputs(self) -> List<Input> {
  claim every input, _ in @copies { result.has(input) }

  in_order(@copies.keys())
}

// Returns the arrived files of which there is a whole copy here.
pub fn Contents.whole_arrivals(self) -> List<Input> {
  claim every input: Input {
    result.has(input) == (input is :arrived(_, _) and @count(input, :whole) > 0)
  }

  @copies.filter_map((input, held) => {
    if input is :arrived(_, _) and not held.whole.is_zero() { input } else { none }
  })
}

pub fn inputs_of_either(first: Contents, second: Contents) -> List<Input> {
  claim every input, _ in first.copies { result.has(input) }
  claim every input, _ in second.copies { result.has(input) }

  in_order(first.copies.keys() + second.copies.keys().filter(input => not first.copies.has(input)))
}

fn in_order(inputs: [Input]) -> List<Input> { inputs.sorted_by(input => input.sort_key()) }

pub fn Contents.add(edit self, more: Contents) {
  claim every input: Input, extent: Extent {
    @count(input, extent) == (old self).count(input, extent) + more.count(input, extent)
  }

  // Most files and destinations are added to just once, and a copy is quicker than a sum.
  if @copies.is_empty() {
    @copies = more.copies
    return
  }

  for input, added in more.copies {
    invariant every other: Input, extent: Extent {
      @count(other, extent)
        == (old self).count(other, extent)
          + if _rest.has(other) { 0 } else { more.count(other, extent) }
    }

    edit held = @copies.get_or_insert(input, Copies.of(0))
    held = Copies { whole: held.whole.add(added.whole), partial: held.partial.add(added.partial) }
  }
}

// Takes back some copies that were added.
pub fn Contents.subtract(edit self, input: Input, added: Copies) {
  claim every other: Input, extent: Extent {
    taken = if extent is :whole { added.whole.value() } else { added.partial.value() }
    @count(other, extent)
      == (old self).count(other, extent) - if other == input { taken } else { 0 }
  }

  held = @copies_of(input)
  (some(whole), some(partial)) = (
    held.whole.checked_sub(added.whole),
    held.partial.checked_sub(added.partial),
  ) else panic("only copies that were added are taken back")
  if whole.is_zero() and partial.is_zero() {
    @copies.swap_remove(input)
  } else {
    @copies[input] = Copies { whole, partial }
  }
}

// Returns what a step would have written of these contents by the time that it crashed.
pub fn Contents.cut_short(self) -> Contents {
  claim every input: Input {
    result.count(input, :whole) == 0
      and result.count(input, :partial) == @count(input, :whole) + @count(input, :partial)
  }

  var cut = Contents {}
  for input, held in @copies {
    cut.copies[input] = Copies { whole: Nat.zero(), partial: held.total() }
  }

  cut
}
