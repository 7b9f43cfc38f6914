import system { Disks, FakeDisk }
import tasks
import unix { FakeProcess }

with Fs, Disk, Disks, FileInfo, FileControl = FakeDisk.new(), Process = FakeProcess.new()

fn saved_document() -> Document {
  io.make_folders("proj")
  io.save("proj/a.py", "saved")
  Document.locate("proj/a.py")
}

fn copy_of(document: Document, id: Str = "id") -> PrivateCopy { PrivateCopy { document, id } }

test "nothing of a copy stays, whatever its plugin did" {
  private_copy = copy_of(saved_document())
  var folder: Path = "proj"
  private_copy.during("text", () => {
    expect private_copy.read(4) == "text"
    match each("nothing", "backup", "above", "protect", "remove", "move") {
      "backup" => io.save("{private_copy.path()}.bak", "text")
      "above" => io.save("{private_copy.document.copies_path()}/stray", "text")
      "protect" => file_details.chmod(private_copy.folder(), each(0, 0o500))
      "remove" => io.remove_tree(private_copy.document.copies_path())
      "move" => {
        folder = "moved"
        io.rename("proj", folder)
      }
      else => {}
    }
  })

  expect io.list_names(folder) == ["a.py"]
}

test "a copy that's in use isn't removed, however other wrappers' steps fall" {
  document = saved_document()
  simulate(only: [], () => {
    _ = tasks.map(["one", "two", "three"], id => {
      check_and_sweep(document)
      for _ in 0..2 {
        copy_of(document, id).during(id, () => {
          _ = tasks.sleep(1ms)
          find_and_sweep(document)
          expect copy_of(document, id).read(5) == id
        })
      }
    })
  })

  expect io.list_names("proj") == ["a.py"]
}

test "a copy never goes where another user could reach it, and what they put there stays" {
  document = saved_document()
  home = document.copies_path()
  io.make_private_folders("planted")
  io.save("planted/style.txt", "spaces")
  match each("theirs", "link", "file") {
    "theirs" => {
      file_details.chown("planted", 1000, none)
      io.rename("planted", home)
    }
    "link" => file_details.make_symlink("../planted", home)
    else => io.rename("planted/style.txt", home)
  }

  before = Fs.files.keys()
  expect check_and_sweep(document) fails NoPlace(_)
  expect copy_of(document).during("text", () => { expect false }) fails NoPlace(_)
  find_and_sweep(document)
  expect Fs.files.keys() == before and io.list_names("proj").size == 2
}

test "a disk on which no folder is private gets no copy, and keeps no folder" {
  document = saved_document()
  if each(true, false) { Fs.fixed_mode = each(0o777, 0o755, 0o710) } else { Fs.mapped_user = 65534 }
  expect check_and_sweep(document) fails NoPlace.shared(_)
  expect io.list_names("proj") == ["a.py"]
}

test "a folder that has been removed isn't made again for a copy" {
  document = saved_document()
  io.remove_tree("proj")
  expect copy_of(document).during("text", () => {}) fails NoPlace(_)
  expect not io.exists("proj")
}
