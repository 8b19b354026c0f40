// Saves a table in the working folder.
import io

// Saves `text` as saddle-1.txt, or under the next number that's free, and returns that name.
pub fn save(text: Str) -> Text {
  claim before io.save_new(_, contents, _) { contents == text }
  claim if succeeds { io.save_new returned _ }

  var number = 1
  loop {
    name = "saddle-{number}.txt"
    number += 1

    // This only saves time. It's `save_new` that keeps an existing file safe.
    if io.exists("./{name}") { continue }

    io.save_new("./{name}", text) catch io.Error { reason: :exists, .. } { continue }
    return name
  }
}
