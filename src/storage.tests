import system { FakeDisk }
import ./samples { saying }

with Fs, Disk, FileInfo, FileControl = FakeDisk.new()

test "a save that fails at any step doesn't stop the next" {
  var storage = Storage.open("talk")
  Fs.failing_changes = [each(0..16)]
  storage.save("talk", saying("one")) catch _ {}
  storage.save("talk", saying("two")) catch _ {}
  Fs.failing_changes = []

  // Undo may have gone back to what was saved before the failure.
  last = saying(each("one", "three"))
  storage.save("talk", last)
  expect Storage.open("talk").saved == last
}

test "a power cut leaves the old conversation or the new one" {
  var storage = Storage.open("talk")
  storage.save("talk", saying("one"))
  Disk.power_loss_after = each(0..10)
  storage.save("talk", saying("two")) catch _ {}
  Disk.restart(each(0..10))
  expect [saying("one"), saying("two")].has(Storage.open("talk").saved)
}

test "a file that may not be read isn't taken for a new conversation" {
  Fs.files["talk"] = saying("one").encode().into_bytes()
  Fs.denied = ["talk"]
  expect Storage.open("talk") fails io.Error { reason: :denied, .. }
}

test "nothing that appears in the file after it was opened is overwritten" {
  var storage = Storage.open("talk")
  if each(true, false) { storage.save("talk", saying("one")) }

  theirs = each("", "eggs", saying("theirs").encode()[..]).bytes
  Fs.files["talk"] = theirs
  expect storage.save("talk", saying("two")) fails ChangedElsewhere {}
  expect Fs.files["talk"] == theirs and not storage.holds(saying("two"))
}
