// All that the program remembers between keys, and the commands that report back in a notice.
import extra/tui { Run }
import ./app { Action, App }
import ./document { Document }
import ./entry
import ./field { Field }
import ./grid { max_pieces }
import ./joint
import ./saving
import ./sheet
import ./styles
import ./template

// A value that's being typed.
pub data Prompt { field: Field, text: Text = "" }

// `notice` is about the last key, and goes away at the next one. `may_be_in_arrow` says that the
// last key was [ or O.
pub data State {
  app: App = App.new(),
  shows_table: Bool = true,
  shows_help: Bool = false,
  prompt: Prompt? = none,
  notice: Run? = none,
  may_be_in_arrow: Bool = false,
}

pub fn State.act(edit self, action: Action) {
  @app.apply(action) catch e { @explain_range(e.field) }
}

// The prompt stays open if the value is refused, so that it can be corrected.
pub fn State.submit(edit self, prompt: Prompt) {
  if not prompt.text.is_blank() {
    @app.apply(:set(prompt.field, entry.read(prompt.text, prompt.field, @app.unit))) catch e {
      return match e {
        entry.EntryError(:not_a_number) => @complain("Type a number, such as 60.3 or 2 3/8.")
        else => @explain_range(prompt.field)
      }
    }
  }

  @prompt = none
}

pub fn State.save(edit self, document: Document) {
  // What's saved is that document, for the joint that's set.
  claim before saving.save(contents, extension) {
    (old @app).cut() returns cut and match document {
      :sheet =>
        extension is :txt and contents == sheet.bench_sheet(cut, old @app.mark_count, old @app.unit)
      :template => extension is :pdf
        and template.document(cut, old @app.mark_count, old @app.unit) returns wanted
        and contents == wanted
    }
  }

  // It's saved whenever there is one.
  claim if document is :sheet and joint.can_be_made(@app.dimensions) { saving.save called }
  claim if @app.cut() returns cut and template.document(cut, @app.mark_count, @app.unit) returns _ {
    saving.save called
  }

  // The notice says what happened, and the joint stays as it was.
  claim @notice is some(notice)
    and if saving.save returned _ {
      any saving.save(_, _) returned name {
        match document {
          :sheet => notice.text == "Saved the table as {name}."
          :template => notice.text == "Saved the template as {name}. Print it at 100%."
        }
      }
    } else {
      notice.text.starts_with("Not saved: ")
    }

  claim identical(@app, old @app)

  cut = @app.cut() catch _ { return @complain("Not saved: this joint can't be cut.") }
  contents = document.contents(cut, @app.mark_count, @app.unit) catch e {
    return @complain(
      "Not saved: the template would take {e.count} pieces, and the most is {max_pieces}. "
        + "Press s for the table."
    )
  }

  name = saving.save(contents, document.extension) catch e {
    return @complain("Not saved: {e.unquoted()}")
  }

  @notice = Run { text: document.saved_as(name), style: styles.success_style }
}

fn State.explain_range(edit self, field: Field) {
  @complain("{field.label} has to stay between 0 and {field.write(field.limit(), @app.unit)}.")
}

pub fn State.complain(edit self, message: Str) {
  @notice = Run { text: message, style: styles.failure_style }
}
