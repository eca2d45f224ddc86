// Carries out one request in a namelist.wps and a namelist.input together.
import ./agreement { Difference, agree, differences }
import ./catalog { Overrides }
import ./checks { UnusableResult }
import ./config { Config, Invalid }
import ./edits { Outcome }
import ./layout { Margin, all_fit }
import ./namelist { SyntaxError }
import ./requests { Choices, Refusal, Request, passes_audit }

// A file's contents, and its name as the user typed it.
pub data Source { name: Text, bytes: List<u8> }

pub data Both<T> { wps: T, input: T }

// The files didn't agree before the edit.
pub data Disagreement { names: Both<Text>, differences: List<Difference> }

// One of the two files rules the edit out. A Refusal by itself is about the grids that they share.
pub data InTheWay { name: Text, cause: Cause }
pub type Cause = refused(Refusal) | unusable(UnusableResult)

fn Source.invalid(self, message: Str) -> Invalid { Invalid { message: "{@name}: {message}" } }

fn Source.read(self) -> Config {
  config.read(@bytes) catch e {
    match e {
      SyntaxError(error) => fail @invalid("line {error.line}: {error.message}")
      Invalid(error) => fail @invalid(error.message)
    }
  }
}

pub fn sources(names: Both<Text>, wps: [u8], input: [u8]) -> Both<Source> {
  Both {
    wps: Source { name: names.wps, bytes: wps },
    input: Source { name: names.input, bytes: input },
  }
}

pub fn names(files: Both<Source>) -> Both<Text> {
  Both { wps: files.wps.name, input: files.input.name }
}

fn require_one_of_each(wps: Config, input: Config) {
  if not wps.is_wps() or not input.is_input() {
    fail Invalid {
      message: "--with needs one namelist.wps, with its grids in &geogrid, and one namelist.input, "
        + "with its grids in &domains",
    }
  }
}

pub fn read(files: Both<Source>) -> Both<Config> {
  (wps, input) = (files.wps.read(), files.input.read())
  require_one_of_each(wps, input)
  Both { wps, input }
}

// Which of the two files the user named first.
pub type Order = wps_first | input_first

pub fn Order.sorted<T>(self, take first: T, take second: T) -> Both<T> {
  match self {
    :wps_first => Both { wps: first, input: second }
    :input_first => Both { wps: second, input: first }
  }
}

// Tells the two files apart by their contents, and fails unless there's one of each kind.
pub fn order_of(first: Source, second: Source) -> Order {
  (one, other) = (first.read(), second.read())
  order: Order = if one.is_wps() { :wps_first } else { :input_first }
  settings = order.sorted(one, other)
  require_one_of_each(settings.wps, settings.input)
  order
}

// Returns the margin for both files, given the one that the user asked for, if any.
pub fn margin(files: Both<Source>, settings: Both<Config>, asked: Margin?) -> Margin {
  settings.input.margin(asked) catch error { fail files.input.invalid(error.message) }
}

fn require_settings(settings: Both<Config>, overrides: Overrides) {
  for name in overrides.per_grid + overrides.leave {
    if not settings.wps.has_setting(name) and not settings.input.has_setting(name) {
      fail Invalid { message: "neither file has a setting named {name}" }
    }
  }
}

fn overrides_for(settings: Config, overrides: Overrides) -> Overrides {
  Overrides {
    per_grid: overrides.per_grid.filter(name => settings.has_setting(name)),
    leave: overrides.leave.filter(name => settings.has_setting(name)),
  }
}

fn admit(name: Str, settings: Config, request: Request, margin: Margin, overrides: Overrides) {
  _ = requests.admitted(settings, request, margin, overrides) catch refusal {
    match refusal {
      :is_named(_, _)
        | :has_switched_off_nest(_, _)
        | :strands_switched_off(_, _)
        | :levels_per_grid => fail InTheWay { name, cause: :refused(refusal) }
      :blocked(_, _)
        | :needs_room(_, _)
        | :no_such_grid(_, _)
        | :too_many_grids
        | :has_no_parent
        | :empty_area(_)
        | :off_center => fail refusal
    }
  }
}

// The edit is planned once, as it would be for the namelist.wps alone, and written into both files.
pub fn apply(files: Both<Source>, request: Request, choices: Choices) -> Both<Outcome> {
  spec old_wps = config.read(files.wps.bytes)
  spec old_input = config.read(files.input.bytes)

  // Rule 9: only files that agree are edited, and they still agree afterward.
  claim if succeeds {
    old_wps.is_wps() and old_input.is_input() and agree(old_wps, old_input)
  }

  claim if succeeds {
    agree(config.read(result.wps.bytes), config.read(result.input.bytes))
  }

  claim if fails Disagreement(_) { not agree(old_wps, old_input) }

  // Rule 9. The namelist.wps is edited as it would be alone, with the namelist.input's margin. The
  // other file has the same grids before and after, so on that map they have the same ground.
  spec alone = Choices {
    margin: old_input.margin(choices.margin),
    may_grow: choices.may_grow,
    overrides: overrides_for(old_wps, choices.overrides),
  }

  claim if succeeds {
    result.wps.bytes == edits.apply(files.wps.bytes, request, alone).bytes
  }

  claim if succeeds {
    all_fit(config.read(result.input.bytes).layout.grids, old_input.margin(choices.margin))
  }

  // The namelist.input's own lists, comments and switched-off grids are checked on every call.
  claim if succeeds {
    after = config.read(result.input.bytes).on_map_of(config.read(result.wps.bytes))
    request.means(result.wps.change, old_wps.footprints())
      and passes_audit(old_input.on_map_of(old_wps), after, result.wps.change, choices.overrides)
  }

  claim if succeeds
      and request is not :move(_, _, _)
      and not choices.overrides.leave.has("eta_levels") {
    not old_input.has_levels_per_grid()
  }

  before = read(files)
  cells = margin(files, before, choices.margin)
  require_settings(before, choices.overrides)

  found = differences(before.wps, before.input)
  if not found.is_empty() {
    fail Disagreement { names: names(files), differences: found }
  }

  // These come before the plan, so that the user isn't sent to try --grow for nothing.
  admit(files.wps.name, before.wps, request, cells, choices.overrides)
  admit(files.input.name, before.input.on_map_of(before.wps), request, cells, choices.overrides)

  wps_choices = Choices {
    ..choices,
    margin: cells,
    overrides: overrides_for(before.wps, choices.overrides),
  }

  wps = edits.apply(files.wps.bytes, request, wps_choices) catch UnusableResult(error) {
    fail InTheWay { name: files.wps.name, cause: :unusable(error) }
  }

  input = edits.follow(before.input, before.wps, wps, cells, choices.overrides) catch error {
    fail InTheWay { name: files.input.name, cause: :unusable(error) }
  }

  if not differences(wps.settings, input.settings).is_empty() {
    panic("the edit would leave the two files with different grids")
  }

  Both { wps, input }
}
