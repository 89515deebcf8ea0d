// The card's words, on the screen and as copied text.
part of card

pub fn Verdict.title(self) -> Str {
  match self {
    :balanced => "The house is balanced"
    :stalled => "No further turn is likely to help"
    :unfinished => "Balancing isn't finished"
  }
}

fn repair_words(name: Str, fault: Fault) -> Text { "{name}: {fault.repair}." }

pub fn Task.words(self) -> Text {
  match self {
    :no_air(name, is_cold_all_over, may_be_silted) => {
      place = if is_cold_all_over { "all over" } else { "at the top" }
      silt = if may_be_silted { " It may be silted up." } else { "" }
      "{name}: still cold {place}, though no air came out.{silt}"
    }
    :no_water(name) => "{name}: still gets next to no water, though its valve is free. Look for an airlock or a blockage."
    :sludge(name, _) => "{name}: suspected of sludge. Flush it, and check the balance afterwards."
    :cold_bottom(name) =>
      "{name}: cold at the bottom. It may be short of water, or have sludge in it."
    :seized(name, valve) => {
      state = if valve.is_shut() { "seized shut" } else { "seized, {valve.setting()}" }
      "{name}: lockshield {state}. Free or replace the lockshield, and don't force it."
    }
    :coolest(name, back) => "{name}: the coolest radiator, with its return at {degrees(back)} °C. If the room is still cold, check its pipes for a restriction."
    :no_clear_path(excepts_seized) => {
      exception = if excepts_seized { ", except any that's seized" } else { "" }
      "No unblocked radiator has its lockshield fully open. If the house is cool, open the lockshields further{exception}."
    }
    :slow_pump =>
      "Every radiator drops by over 20 °C. Try a higher pump speed, and read them again."
  }
}

// Whatever a radiator is called, no other line reads as the one that says to open the lockshields.
pub proof fn reads_as_itself(task: Task, excepts_seized: Bool) {
  claim if task.words() == Task.no_clear_path(excepts_seized).words() { task is :no_clear_path(_) }
}

pub fn Card.summary(self) -> Text {
  "The temperature drops differ by up to {degrees(@spread)} °C."
}

pub fn Card.to_do_words(self) -> List<Text> { @to_do.map(task => task.words()) }

pub fn Card.how_to_reset(self) -> Str {
  if @rows.any(row => row.is_seized) {
    "To restore a setting on a lockshield that isn't seized, shut it clockwise, and then open it by the turns shown."
  } else {
    "To restore a setting, shut the lockshield clockwise, and then open it by the turns shown."
  }
}

// The card as plain text, for a message or a job sheet.
pub fn Card.text(self, heading: Str) -> Text {
  var lines: List<Text> = [heading, "{@verdict.title()}. {@summary()}", ""]
  for row in @rows {
    lines.push("{row.name}: {row.valve.setting()} (drop {degrees(row.reading.drop())} °C)")
  }

  if not @repairs.is_empty() { lines += ["", "Repairs"] + @repairs }
  if not @to_do.is_empty() { lines += ["", "Still to do"] + @to_do_words() }
  lines += ["", @how_to_reset()]
  lines.join("\n")
}
