// The grid in which the writer chooses a passage's condition, with a key for each choice.
import extra/term_ui as ui
import extra/tui { Event, Run, Style }
import ./audience { Audience, Audiences, Channel, Platform, everyone, nobody }
import ./nesting { Nesting }
import ./passages { HiddenReach }

// What the condition is for.
pub type Target = new_passage | entries | current_passage

pub data Picker {
  target: Target,
  // The passages around the one whose condition is being chosen.
  outer: Nesting,
  chosen: Audiences,
  // Those whom the text could reach, whatever is chosen.
  readers: Audiences = everyone,
  // A new passage has no hidden text in it.
  hidden: HiddenReach = HiddenReach {},
}

// A digit stands for one audience, and an initial for a whole platform or channel.
fn group_for_key(key: Char) -> Audiences? {
  if key.to_digit(10) is some(digit) { return Audiences.only(try Audience.all.get(Int(digit) - 1)) }
  if key == 'a' { return everyone }

  for platform in Platform.all {
    if platform.name.starts_with("{key}") { return Audiences.on(platform) }
  }

  Audiences.of(try Channel.all.first_where(channel => channel.name.starts_with("{key}")))
}

// Adds the key's group, or removes it if all of it is there. Returns false for any other key.
fn Picker.press(edit self, key: Char) -> Bool {
  if key == 'i' {
    @chosen = @chosen.opposite()
  } else {
    group = group_for_key(key) else return false
    @chosen = if @chosen.has_all(group) { @chosen.without(group) } else { @chosen.union(group) }
  }

  true
}

// Returns false if the event isn't one of the grid's keys.
pub fn Picker.handle(edit self, event: Event) -> Bool {
  event is :key(:char(key), :plain) and @press(key.lower_ascii())
}

fn key_run(key: Str) -> Run {
  Run { text: key, style: Style { color: :yellow, bold: true } }
}

// Shows the name with its initial picked out.
fn named_key(name: Str, width: Size) -> List<Run> {
  [key_run(name[..1]), Run { text: name[1..].pad_end(width - 1) }]
}

fn grid(chosen: Audiences) {
  ui.styled_text(
    [Run { text: " ".repeat(10) }] + Channel.all.flat_map(channel => named_key(channel.name, 10))
  )
  for platform in Platform.all {
    boxes = Audience.all.filter(audience => audience.platform == platform).flat_map(audience => [
      key_run("{Int(audience) + 1}"),
      Run { text: (if chosen.has(audience) { " [x]" } else { " [ ]" }).pad_end(9) },
    ])
    ui.styled_text(named_key(platform.name, 10) + boxes)
  }

  ui.styled_text(named_key("all", 10) + named_key("invert", 10))
}

fn warn(start: Str, audiences: Audiences) {
  if audiences != nobody {
    ui.text("{start} {audiences.spelling()}", style: Style { color: :yellow, bold: true })
  }
}

fn outcome(picker: Picker) {
  // These come first, since deep nesting can make the last line longer than the screen.
  warn("Hidden text will also go to:", picker.hidden.gaining(picker.chosen))
  warn("Hidden text will no longer go to:", picker.hidden.losing(picker.chosen))

  is_untagged = picker.chosen == everyone
  condition = if is_untagged { "none, so there's no tag" } else { picker.chosen.spelling() }
  ui.text("Condition: {condition}")

  reach = picker.outer.narrowed(picker.chosen).reach().intersection(picker.readers)
  within = if picker.outer.depth() == 0 { "" } else { " (it's inside {picker.outer.spelling()})" }
  style = Style { color: if reach == nobody { :red } else { :green } }
  ui.text("Reaches:   {reach.spelling()}{within}", style: style)
}

// Returns true when the writer accepts her choice.
pub fn show(picker: Picker) -> Bool {
  grid(picker.chosen)
  ui.label("")
  outcome(picker)
  ui.is_pressed(:enter, help: "apply")
}
