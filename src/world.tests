import ./contents { Copies }
import ./job { Access, CrashPolicy }

fn named(access: Access, name: Str) -> Use { Use(access, :exact(:plain(name))) }

// Runs one step in a world that has the files IN and OLD.
fn after(
  file_uses: List<Use>,
  outcome: Outcome,
  sends_to: List<Text> = [],
  crash_policy: CrashPolicy = :unless_crashed,
) -> World {
  var world = World.before(Job { existing: [:plain("IN"), :plain("OLD")] })
  step = Step { name: "s", crash_policy, file_uses, sends_to }
  world.execute(step, world.bind(step, Meanings { generations: world.generations() }), outcome, 1)
  world
}

fn World.names(self) -> Text { @files.keys().map(file => "{file}").sorted().join(" ") }

fn World.totals(self) -> Map<Destination, Contents> {
  Map.of_pairs(@sent.map((destination, received) => (destination, received.total)))
}

fn World.copies(self, input: Str, name: Str) -> Copies {
  @files[:plain(name)].contents.copies_of(:initial(:plain(input)))
}

test "by default a new file is kept after any return code, and deleted after a crash" {
  file_uses: List<Use> = [named(:read, "IN"), named(:create, "OUT"), named(:delete, "OLD")]
  expect after(file_uses, :returns(each(0, 12))).names() == "IN OUT"
  expect after(file_uses, :crashes).names() == "IN OLD"
}

test "by default a file that is consulted, appended to or replaced is kept after either ending" {
  use = named(each(:consult, :append, :replace), "OLD")
  expect after([use], each(:returns(0), :crashes)).names() == "IN OLD"
}

test "a step can choose the fate of each file for each ending" {
  file_uses: List<Use> = [
    Use { ..named(:read, "IN"), on_return: :delete },
    Use { ..named(:create, "OUT"), on_return: :delete, on_crash: :keep },
    Use { ..named(:consult, "OLD"), on_crash: :delete },
  ]

  expect after(file_uses, :returns(0)).names() == "OLD"
  expect after(file_uses, :crashes).names() == "IN OUT"
  expect after(file_uses, :crashes).copies("IN", "OUT") == Copies.of(0, 1)
}

test "a file that is named twice is deleted if either use says so" {
  expect after([named(:delete, "OLD"), named(:append, "OLD")], :returns(0)).names() == "IN"
}

test "append adds to a file, replace overwrites it, and both create a missing one" {
  appended = after([named(:read, "IN"), named(:append, "OLD")], :returns(0))
  expect (appended.copies("IN", "OLD"), appended.copies("OLD", "OLD"))
    == (Copies.of(1), Copies.of(1))

  replaced = after([named(:read, "IN"), named(:replace, "OLD")], :returns(0))
  expect replaced.files[:plain("OLD")].contents == Contents.only(:initial(:plain("IN")))
  expect after([named(each(:append, :replace), "NEW")], :returns(0)).names() == "IN NEW OLD"
}

test "a step that reads nothing is the source of what it writes" {
  world = after([named(:consult, "IN"), named(:create, "OUT")], :returns(0))
  expect world.files[:plain("OUT")].contents == Contents.only(:made_by("s"))
}

test "what a step sends, or reads with nowhere to write, is counted even if it crashes" {
  input = Contents.only(:initial(:plain("IN")))
  expect after([named(:read, "IN")], :crashes, ["BANK"]).totals()
    == Map.of_pairs([(Destination.named("BANK"), input.cut_short())])
  expect after([named(:read, "IN")], :returns(0)).totals()
    == Map.of_pairs([(Destination.step("s"), input)])
  expect after([named(:consult, "IN")], :returns(0)).sent.is_empty()
}

test "each of a step's destinations gets one copy" {
  input = Contents.only(:initial(:plain("IN")))
  expect after([named(:read, "IN")], :returns(0), ["BANK", "TAX"]).totals()
    == Map.of_pairs([(Destination.named("BANK"), input), (Destination.named("TAX"), input)])
}

test "what a step that runs only after a crash sends is also recorded as alerts" {
  world = after([], each(:returns(0), :crashes), ["PAGER", "OPS", "PAGER"], :only_after_crash)
  expect world.has_alerts() and world.sent.size == 2
  expect world.sent.all((_, received) => received.alerts == received.total)
}

test "no other step sends an alert, and nor does one that only reads" {
  policy: CrashPolicy = each(:unless_crashed, :even_after_crash)
  expect not after([], :returns(0), ["PAGER"], policy).has_alerts()
  expect not after([named(:read, "IN")], :returns(0), [], :only_after_crash).has_alerts()
}

test "a step can't start without its inputs, or if a file that it creates is there" {
  expect after([named(each(:read, :consult), "NONE")], :crashes) fails Obstacle.missing(_, _)
  expect after([named(:create, "OLD")], :crashes) fails Obstacle.already_exists(_, _)
  expect after([Use(:read, :relative("G", 0))], :crashes) fails Obstacle.no_generation(_)
}

test "deleting what isn't there does nothing" {
  expect after([named(:delete, "NONE"), Use(:delete, :all("G"))], :returns(0)).names() == "IN OLD"
}

test "an update adds one copy of its own data to all that it writes and sends" {
  file_uses: List<Use> = List.filled(each(1, 2), named(:read, "OLD"))
    + [named(:consult, "IN"), named(each(:append, :replace), "OLD")]
  (outcome, copies) = each((Outcome.returns(0), Copies.of(1)), (Outcome.crashes, Copies.of(0, 1)))
  world = after(file_uses, outcome, ["BANK"], each(:unless_crashed, :even_after_crash))
  expect world.files[:plain("OLD")].contents.copies_of(:made_by("s")) == copies
  expect world.sent[:named("BANK")].total.copies_of(:made_by("s")) == copies
}

test "a step is no update if it reads another file too, only deletes, or runs only after a crash" {
  (last, policy) = each(
    ([named(:replace, "OLD"), named(:read, "IN")], CrashPolicy.unless_crashed),
    ([named(:delete, "OLD"), named(:replace, "IN")], CrashPolicy.unless_crashed),
    ([named(:replace, "OLD"), named(:create, "OUT")], CrashPolicy.only_after_crash),
  )

  world = after([named(:read, "OLD"), last[0], last[1]], :returns(0), ["BANK"], policy)
  expect world.sent[:named("BANK")].total.copies_of(:made_by("s")) == Copies.of(0)
}
