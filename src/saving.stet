// Saves a table or a template in the working folder.
import io

pub type Extension = txt | pdf

// Saves `text` as saddle-1.txt or saddle-1.pdf, or under the next number that's free for that kind
// of file, and returns that name.
pub fn save(text: Str, extension: Extension) -> Text {
  claim before io.save_new(_, contents, _) { contents == text }
  claim if succeeds { io.save_new returned _ }

  var number = 1
  loop {
    name = "saddle-{number}.{extension.name}"
    number += 1

    // This only saves time. It's `save_new` that keeps an existing file safe.
    if io.exists("./{name}") { continue }

    io.save_new("./{name}", text) catch io.Error { reason: :exists, .. } { continue }
    return name
  }
}
