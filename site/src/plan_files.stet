// A plan as a file, to keep or to pass to someone else in the group.
import browser
import json
import widgets/toasts
import ./editor
import ./plan { Plan }

pub fn download() {
  Files.download(File([json.encode(editor.plan)], "optical-bench.json"))
}

pub action open(file: File) {
  queue if running

  if await Files.read_text(file) is some(text) and json.try_decode<Plan>(text) is some(plan) {
    editor.open(plan)
  } else {
    toasts.show("That file isn't a bench plan, or its parts don't fit the table.", kind: :error)
  }
}
