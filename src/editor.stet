// The user's editor.
import exec
import io
import user

pub port Editor {
  // Returns the text as the editor left it, whether or not the user saved it.
  open(text: Str) within forever -> closed(Text) | failed(reason: Text)
}

// The program that VISUAL or EDITOR names.
pub data UserEditor {}

pub UserEditor is Editor {
  fn open(self, text: Str) -> Editor.open {
    claim if result is :closed(edited) {
      last user.any_editor(shown, _, _) returned :saved(saved) and shown == text and edited == saved
    }

    outcome = user.any_editor(text, io.temp_folder(), ".plan") catch e {
      return :failed("couldn't pass the plan to the editor: {e}")
    }

    match outcome {
      :saved(edited) => :closed(edited)
      :no_editor => :failed("neither VISUAL nor EDITOR names an editor")
      :failed(status) => :failed("the editor {describe(status)}")
      :draft_left(path, status) =>
        :failed("the editor {describe(status)}, and left your edits in {path}")
    }
  }
}

fn describe(status: exec.ExitStatus) -> Text {
  match status {
    :exited(code) => "exited with {code}"
    :killed(signal) => "was killed by signal {signal}"
    else => "couldn't be run ({status})"
  }
}

pub data NotSaved { reason: Text }

// Returns the user's version of `text`. An editor exits in the same way whether or not they saved,
// so a change is the only evidence that they did.
pub fn saved_version(text: Str) -> Text {
  claim if succeeds {
    result != text and last Editor.open(text) returned :closed(edited) and result == edited
  }

  match Editor.open(text) {
    :closed(edited) if edited != text => edited
    :closed(_) => fail NotSaved { reason: "the plan was left unchanged" }
    :failed(reason) => fail NotSaved { reason }
    :timed_out | :canceled | :malformed => fail NotSaved { reason: "the editor was interrupted" }
  }
}
