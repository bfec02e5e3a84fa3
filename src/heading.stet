// The lines at the top of a reopened plan, which say why it's back and what the user can do.
import printf
import ./goal { Goal }

// For a plan that the review refused, with `note_count` notes below its lines.
pub fn for_refusal(note_count: Size, goal: Goal?, frees: Int, is_cut_short: Bool) -> List<Text> {
  problems = cut_warning(is_cut_short) + pointer_to_notes(note_count)
  status: Text = if problems.is_empty() {
    "Nothing has been deleted yet, because this plan doesn't free enough."
  } else {
    "Nothing has been deleted yet. {problems.join(" ")}"
  }

  [status] + figure(goal, frees) + [advice(note_count, is_cut_short)]
}

// For a plan that couldn't be reviewed. `reason` isn't a sentence, so nothing follows on its line.
pub fn for_failed_scan(reason: Str, is_cut_short: Bool) -> List<Text> {
  ["Nothing has been deleted yet, because the cache couldn't be scanned: {reason}"]
    + cut_warning(is_cut_short)
    + ["To try again, delete this line and save. Quit without changes to give up."]
}

// A reopened plan ends with a line break, so every heading has to say if the saved one didn't.
fn cut_warning(is_cut_short: Bool) -> List<Text> {
  if not is_cut_short { return [] }
  ["The plan's final line break is missing, so its last line may be cut short."]
}

fn pointer_to_notes(count: Size) -> List<Text> {
  if count == 0 { return [] }
  ["See the {count.with_noun("note", "notes")} marked \"#! ^\" below."]
}

fn figure(goal: Goal?, frees: Int) -> List<Text> {
  wanted = goal else return []
  ["As it stands, it frees {printf.format_size(frees, :decimal)}. {wanted.describe(frees)}"]
}

fn advice(note_count: Size, is_cut_short: Bool) -> Text {
  if note_count > 0 {
    "Change the plan and save it again, or quit without changes to give up."
  } else if is_cut_short {
    "Check that line. To accept the plan as it stands, delete this line and save. Or change it, or quit without changes to give up."
  } else {
    "To accept it anyway, delete this line and save. Or change it, or quit without changes to give up."
  }
}
