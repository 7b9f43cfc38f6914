import system { FakeDisk }

with Fs, Disk, FileInfo, FileControl = FakeDisk.new()

fn saved_document() -> (Document, Save) {
  io.save("a.py", "saved")
  document = Document.locate("a.py")
  (document, document.read().0)
}

test "every way to name a file leads to one document, even before it exists" {
  io.make_folders("src")
  file_details.make_symlink("src/a.py", "link")
  if each(true, false) { io.save("src/a.py", "") }
  for path in ["src/a.py", "/here/src/../src/a.py", "link"] {
    expect Document.locate(system.any_path(path)).full_name == "/here/src/a.py"
  }
}

test "publishing keeps the file's mode, and leaves no draft" {
  Fs.supports_swaps = each(true, false)
  (document, save) = saved_document()
  file_details.chmod("a.py", 0o750)
  expect document.publish(save, "result")
  expect io.read_text("a.py") == "result" and io.list_names(".") == ["a.py"]
  expect file_details.metadata("a.py", true)?.mode == 0o750
}

test "a newer save stays, even if it has the same text" {
  (document, save) = saved_document()
  newer = each("newer", "saved")
  io.save("a.py", newer)
  expect not document.publish(save, "result")
  expect io.read_text("a.py") == newer and io.list_names(".") == ["a.py"]
}

test "a newer save stays, even if it has the same stamp" {
  (document, save) = saved_document()
  io.open_to_write("a.py").write_at(0, "newer")
  file_details.set_times("a.py", save.stamp.modified, save.stamp.modified)
  expect document.stamp() == save.stamp and not document.publish(save, "result")
  expect io.read_text("a.py") == "newer" and io.list_names(".") == ["a.py"]
}

test "a file that was removed isn't brought back" {
  (document, save) = saved_document()
  io.remove("a.py")
  expect not document.publish(save, "result") and io.list_names(".").is_empty()
}

test "a read-only file isn't replaced" {
  (document, save) = saved_document()
  file_details.chmod("a.py", 0o444)
  expect document.publish(save, "result") fails io.Error { reason: :denied, .. }
}

test "a file that's open for writing isn't replaced" {
  (document, save) = saved_document()
  editor = io.open_to_write("a.py")
  expect document.publish(save, "result") fails OpenElsewhere {}
  editor.write_at(0, "newer")
  expect io.read_text("a.py") == "newer" and io.list_names(".") == ["a.py"]
}
