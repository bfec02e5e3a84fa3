// The user's editor.
import exec
import file_changes
import io
import user

pub port Editor {
  // Returns the text as the editor left it, whether or not the user saved it.
  open(text: Str) within forever -> closed(Text) | failed(reason: Text)
}

// The program that VISUAL or EDITOR names.
pub data UserEditor { has_saved: Bool = false }

pub UserEditor is Editor {
  fn open(edit self, text: Str) -> Editor.open {
    claim if result is :closed(edited) {
      last user.any_editor(shown, _, _) returned :saved(saved) and shown == text and edited == saved
    }

    outcome = user.any_editor(text, io.temp_folder(), ".plan") catch e {
      return :failed("couldn't pass the plan to the editor: {e}{@rescue(text)}")
    }

    match outcome {
      :saved(edited) => {
        @has_saved = true
        :closed(edited)
      }
      :no_editor => :failed("neither VISUAL nor EDITOR names an editor")
      :failed(status) => :failed("the editor {describe(status)}{@rescue(text)}")
      :draft_left(path, status) =>
        :failed("the editor {describe(status)}, and left your edits in {path}")
    }
  }
}

// A reopened plan is the only copy of the user's edits. This puts it in a file, and says where.
fn UserEditor.rescue(self, text: Str) -> Text {
  if not @has_saved { return "" }
  path = save_draft(text) catch e { return ", and your edits couldn't be saved: {e}" }
  ", and left your edits in {path}"
}

fn save_draft(text: Str) -> Path {
  (name, file) = file_changes.create_temp(io.temp_folder())
  file.add(text)
  "{io.temp_folder()}/{name}"
}

fn describe(status: exec.ExitStatus) -> Text {
  match status {
    :exited(code) => "exited with {code}"
    :killed(signal) => "was killed by signal {signal}"
    else => "couldn't be run ({status})"
  }
}

pub data NotSaved { reason: Text }

// Returns the user's version of `text`. An editor exits in the same way whether or not they saved,
// so a change is the only evidence that they did.
pub fn saved_version(text: Str) -> Text {
  claim if succeeds {
    result != text and last Editor.open(text) returned :closed(edited) and result == edited
  }

  match Editor.open(text) {
    :closed(edited) if edited != text => edited
    :closed(_) => fail NotSaved { reason: "the plan was left unchanged" }
    :failed(reason) => fail NotSaved { reason }
    :timed_out | :canceled | :malformed => fail NotSaved { reason: "the editor was interrupted" }
  }
}
